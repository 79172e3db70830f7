.stays {
  display: grid;
  gap: 0.6rem;
  margin: 0 0 0 0.4rem;
  padding: 0 0 0 1rem;
  border-inline-start: 3px dashed;
  list-style: none;
}
.stays > li { margin: 0; }
header { position: relative; display: flex; align-items: baseline; gap: 0.6rem; }
header::before {
  content: "";
  position: absolute;
  inset: 0.35rem auto auto calc(-1.4rem - 1.5px);
  width: 0.8rem;
  height: 0.8rem;
  border: 2px solid var(--ink);
  border-radius: 50%;
  background: var(--paper);
}
.visited header::before { background: var(--wax); }
h4 { font-size: 1.05rem; }
header small, .month { color: var(--faded-ink); font-size: 0.85rem; }
header button { margin-inline-start: auto; font-size: 0.85rem; }
.stays .mishap { margin-bottom: 0.4rem; color: var(--wax); font-style: italic; }

details { margin: 2px 0 0; padding: 0; border: 0; border-radius: 3px; background: var(--paper); }
summary {
  display: flex;
  align-items: baseline;
  gap: 0.6rem;
  min-height: 0;
  margin: 0;
  padding: 0.2rem 0.6rem;
  font-size: 0.95rem;
  font-weight: 400;
  cursor: pointer;
}
summary:hover { background: #fffaf0; }
.month { width: 1.7rem; flex: none; }
.deed { flex: 1; }
.coins { font-variant-numeric: lining-nums tabular-nums; }
.source { width: 3.6rem; flex: none; text-align: end; font-size: 0.82rem; color: var(--wax); }

.reasons { margin: 0; padding: 0.2rem 0.6rem 0.6rem 2.9rem; font-size: 0.88rem; }
.reasons ul { margin: 0.3rem 0 0; padding: 0; list-style: none; }
.reasons li { margin: 0; }
.reasons s { color: var(--faded-ink); text-decoration-color: #9c2f1c66; }
.followed { color: var(--gain); font-weight: 700; }
