.transport { display: flex; flex-wrap: wrap; align-items: center; gap: 0.5rem 0.75rem; padding: 0.75rem }
.primary { min-width: 8.25rem }
.clock { min-width: 5.6ch; margin-left: auto; font-size: 1.5rem; font-weight: 600; text-align: right }
input { flex: 1 1 6rem; width: auto; min-width: 0 }

@media (max-width: 639px) {
  .transport { column-gap: 0.4rem }
  .clock { min-width: 40% }
}
