.help { width: min(46rem, 100vw - 1.5rem); max-width: none; }
header { display: flex; align-items: center; justify-content: space-between; }
dl {
  display: grid;
  grid-template-columns: max-content 1fr;
  gap: 0.6rem 1.2rem;
  margin: 0.6rem 0 0;
  font-size: 0.95rem;
  line-height: 1.35;
}
dt { margin: 0; font-weight: 700; color: var(--wax); }
dd { margin: 0; }

@media (max-width: 560px) {
  dl { grid-template-columns: 1fr; gap: 0.2rem; }
  dd { margin-bottom: 0.5rem; }
}
