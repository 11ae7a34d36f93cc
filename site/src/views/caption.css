.strip {
  display: flex;
  flex-wrap: wrap;
  align-items: center;
  justify-content: space-between;
  gap: 0.25rem 1rem;
  min-height: 3.4rem;
  padding: 0.5rem 0.9rem;
}

h2 { min-width: 0; overflow-wrap: anywhere }
h2 :global(.bib) { vertical-align: middle }
