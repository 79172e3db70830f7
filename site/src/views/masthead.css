.masthead {
  display: flex;
  max-width: 96rem;
  margin-inline: auto;
  flex-wrap: wrap;
  align-items: center;
  gap: 0.5rem 1.5rem;
  min-height: 3.7rem;
  padding: 0.5rem 1.25rem;
  color: var(--paper);
}
h1 {
  flex: 1 0 auto;
  font-size: 1.6rem;
  font-weight: 400;
  letter-spacing: 0.02em;
  color: var(--gold);
}

dl { display: flex; gap: 1.6rem; margin: 0; line-height: 1.15; }
dt {
  font-size: 0.72rem;
  font-weight: 400;
  letter-spacing: 0.09em;
  text-transform: uppercase;
  color: #a3c2c2;
}
dd { margin: 0; font-size: 1.2rem; font-variant-numeric: lining-nums tabular-nums; }

.next {
  min-width: 11rem;
  background: var(--gold);
  color: var(--night);
  font-weight: 700;
  font-size: 1rem;
}
.next:hover { background: #f0ca76; }
.skip { min-width: 11rem; background: #27505c; color: var(--paper); font-size: 1rem; }

hgroup { display: grid; justify-items: center; text-align: center; }
.sealing ul { display: grid; gap: 0.5rem; margin: 1rem 0; padding: 0; list-style: none; }
.sealing li { display: flex; align-items: center; gap: 0.7rem; margin: 0; line-height: 1.3; }

.tools { display: flex; }

/* On a phone the title shares a row with the tools, and the figures and the button follow. */
@media (max-width: 560px) {
  .masthead { gap: 0.4rem; padding-inline: 0.7rem; }
  h1 { font-size: 1.4rem; }
  dl { order: 1; flex: 1 0 100%; justify-content: space-between; gap: 0.5rem; }
  .next, .skip { order: 2; flex: 1; }
}
