.arena { display: grid; grid-template-columns: minmax(0, 1fr); gap: 1rem }

@media (min-width: 60rem) {
  .arena { grid-template-columns: minmax(0, 1fr) 16.5rem }
}
