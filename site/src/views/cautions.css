.caution {
  padding-inline-start: 0.5rem;
  border-inline-start: 3px solid var(--wax);
  color: var(--wax);
  font-size: 0.92rem;
}
