.chooser { display: flex; flex-wrap: wrap; align-items: center; gap: 0.5rem; padding: 0 0.9rem 0.6rem }
select { width: 14rem; text-overflow: ellipsis }
.afloat { margin-inline-start: auto }

@media (max-width: 639px) {
  select { flex: 1 1 60%; min-width: 0 }
}
