.reckoning { display: grid; gap: 0.55rem; }
.bar { display: flex; height: 0.9rem; overflow: hidden; border-radius: 1rem; }
.payments {
  display: flex;
  flex-wrap: wrap;
  justify-content: space-between;
  gap: 0.5rem 0.9rem;
  margin: 0;
  line-height: 1.2;
}
.payments > div { padding-inline-start: 0.45rem; border-inline-start: 4px solid; }
dt { font-size: 0.82rem; font-weight: 400; color: var(--faded-ink); }
dd { margin: 0; font-weight: 700; }

@media (max-width: 560px) {
  .payments { display: grid; grid-template-columns: repeat(3, auto); }
}
