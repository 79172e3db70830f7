.fleet { display: grid; grid-template-columns: repeat(6, minmax(0, 1fr)); gap: 0.35rem; }
.fleet button {
  display: grid;
  justify-items: center;
  align-content: start;
  gap: 0;
  padding: 0.4rem 0.1rem 0.3rem;
  border: 1px solid transparent;
  border-radius: 5px;
  line-height: 1.2;
  text-align: center;
}
.fleet button:hover { background: #fff6; }
.fleet button[aria-pressed="true"] { background: var(--paper); border-color: var(--wax); }
.fleet small { font-size: 0.8rem; color: var(--faded-ink); }
.for-hire :global(.portrait) { filter: sepia(1) contrast(0.55) brightness(1.35); }
.for-hire b { font-weight: 400; color: var(--faded-ink); }

.capital { display: flex; align-items: center; gap: 0.7rem; font-size: 0.9rem; }
.bar {
  display: flex;
  flex: 1;
  height: 0.7rem;
  overflow: hidden;
  border: 1px solid var(--rule);
  border-radius: 1rem;
  background: var(--paper);
}
.capital p { min-width: 9.5em; text-align: end; }

.terms { display: flex; flex-wrap: wrap; align-items: baseline; gap: 0 0.9rem; }
.terms h2 { font-size: 1.3rem; }
.terms p { font-size: 0.9rem; }
.agreement { flex-basis: 100%; color: var(--faded-ink); }

.stake { display: flex; align-items: center; gap: 0.6rem; }
.stake label { font-weight: 700; font-size: 1rem; }
.stake [type="range"] { flex: 1; min-width: 0; }
#stake { width: 5.5em; text-align: end; }

.offer { display: grid; justify-items: start; gap: 0.7rem; }

@media (max-width: 560px) {
  .fleet { grid-template-columns: repeat(3, minmax(0, 1fr)); }
}
