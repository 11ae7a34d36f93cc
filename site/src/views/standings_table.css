h3 { margin: 0.5rem 0 -0.5rem; font-size: 1.1rem; overflow-wrap: anywhere }

/* Every class has its columns in the same places. */
.standings :global(table) { table-layout: fixed }
.standings :global(th:nth-child(1)) { width: 7rem }
.standings :global(th:nth-child(4)) { width: 7rem }

.name { display: grid; overflow-wrap: anywhere; white-space: normal }
.totals { display: flex; flex-wrap: wrap; margin: 0; padding: 0; list-style: none }
.totals li { position: relative; margin: 0; padding: 0.1rem 0.4rem; border-radius: 1rem }
.best { background: var(--primary); color: var(--night); font-weight: 700 }

@media (max-width: 639px) {
  .standings :global(:is(th, td)) { padding-inline: 0.25rem }
  .standings :global(th:nth-child(1)) { width: 2.5rem }
  .standings :global(th:nth-child(3)) { width: 5.25rem }
  .standings :global(th:nth-child(4)) { width: 3.75rem }
}
