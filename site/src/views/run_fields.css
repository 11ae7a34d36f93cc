.who { display: grid; grid-template-columns: 3fr 2fr; gap: 0.75rem }
.who :global(input) { width: 100%; margin-top: 0.4rem }
.marks { columns: 15rem; column-gap: 2rem }

.mark {
  display: grid;
  grid-template-columns: 4.2rem 3fr 2fr;
  align-items: center;
  gap: 0.15rem 0.4rem;
  padding-block: 0.2rem;
  break-inside: avoid;
}

.mark label { white-space: nowrap }
.mark input { width: 100%; min-width: 0; text-align: right }
.mark input::placeholder { opacity: 0.55 }
.untimed { padding-inline: 0.75rem; text-align: right }
.advice { grid-column: 1 / -1 }
