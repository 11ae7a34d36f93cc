mark {
  display: inline-flex;
  align-items: center;
  gap: 0.35rem;
  margin-inline-end: -0.5rem;
  padding: 0.1rem 0.5rem;
  border-radius: 1rem;
  background: var(--paint);
  color: var(--night);
  font-weight: 700;
}

.sections :global(tr > :nth-child(3)) { padding-inline-start: 0.75rem }

/* A long name wraps in what the first two columns leave of the window. */
.supplier { width: max-content; max-width: min(20rem, 100vw - 12.5rem); overflow-wrap: anywhere; white-space: normal }
