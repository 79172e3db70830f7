.chooser { display: flex; flex-wrap: wrap; align-items: center; gap: 0.6rem; }
.chooser select { flex: 1 1 14rem; width: auto; font-size: 1.1rem; font-weight: 700; }
h3 small {
  margin-inline-start: 0.5em;
  font-size: 0.85rem;
  font-weight: 400;
  font-style: italic;
  color: var(--faded-ink);
}
.verdicts { padding: 0.5rem 1rem; }
