mark {
  display: inline-flex;
  align-items: center;
  gap: 0.35rem;
  margin-inline-end: -0.5rem;
  padding: 0.1rem 0.5rem;
  border-radius: 1rem;
  background: var(--paint);
  color: var(--night);
  font-weight: 700;
}
