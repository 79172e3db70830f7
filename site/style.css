@import "stet/look";

@palette { color: #9c2f1c; gray: warm }

:root {
  --font-sans: "Iowan Old Style", "Palatino Linotype", Palatino, Georgia, "Liberation Serif", serif;
  --font-heading: var(--font-sans);
  --font-size: 17px;
  --radius: 5px;

  --night: #0f232c;
  --paper: #f8f0dc;
  --paper-shade: #eee1c2;
  --rule: #d3bf94;
  --ink: #2d2014;
  --faded-ink: #6a573c;
  --gold: #e0b354;
  --wax: #9c2f1c;
  --gain: #23643f;
}

/* The forecast sticks to the bottom of the window, so the focus is scrolled clear of it. */
:root:has(.forecast) {
  --tallest-forecast: 6rem;
  scroll-padding-bottom: calc(var(--tallest-forecast) + 2.5rem);
}

body { background: var(--night); }

.page {
  --background: var(--paper);
  --card: var(--paper);
  --popover: var(--paper);
  --border: var(--rule);
  --secondary: #e3d0a3;
  --muted: #e3d0a3;
  --accent: #e3d0a3;
  min-height: 100dvh;
  background: var(--night);
  color: var(--ink);
}

.page > main {
  display: grid;
  max-width: 96rem;
  margin-inline: auto;
  grid-template-columns: minmax(0, 46fr) minmax(0, 54fr);
  gap: 1rem;
  padding: 0 1.25rem 1.25rem;
}

.page > main > .alert { grid-column: 1 / -1; background: var(--paper); }
.desk { background: var(--paper-shade); border-radius: 6px; }

.page :is(p, h1, h2, h3, h4) { margin: 0; }
.sheet {
  padding: 0.8rem 1rem;
  background: var(--paper);
  border: 1px solid var(--rule);
  border-radius: 3px;
  box-shadow: 0 1px 3px #5a3f1422;
}
.hint { color: var(--faded-ink); font-style: italic; }
.good-icon {
  display: inline-block;
  width: 1.1em;
  height: 1.1em;
  margin-inline-end: 0.2em;
  vertical-align: -0.18em;
}

.account { margin: 0; padding: 0; }
.account table { min-width: 0; table-layout: auto; font-size: 0.95rem; }
.account :is(th, td) { height: auto; padding: 0.22rem 0.35rem; white-space: nowrap; }
.account :is(th, td):first-child { padding-inline-start: 0.9rem; }
.account :is(th, td):last-child { padding-inline-end: 0.9rem; }
.account, .account :is(table, thead, tr, th, td) { background: var(--paper); }

.desk > [role="tablist"] { padding: 0.2rem 1rem 0; border-color: var(--rule); }
.desk [role="tab"] { font-size: 1.05rem; }
.desk > [role="tabpanel"] {
  display: flex;
  flex-direction: column;
  gap: 0.7rem;
  margin: 0;
  padding: 0.8rem 1rem 1rem;
}
#desk-top { scroll-margin-top: 5rem; }
.portrait { width: 2.6rem; height: 2.6rem; flex: none; border-radius: 50%; }

/* A letter of instruction, whether it's being written or has been sealed. */
.letter { display: grid; gap: 0.35rem; }
.letter .formula { font-style: italic; font-size: 0.92rem; color: var(--faded-ink); }
.letter > footer { display: flex; flex-wrap: wrap; gap: 0.4rem; margin-top: 0.2rem; }
.clauses { display: grid; gap: 0; margin: 0; padding: 0; list-style: none; counter-reset: clause; }
.clauses > li {
  display: flex;
  align-items: center;
  gap: 0.4rem;
  margin: 0;
  padding: 0.15rem 0;
  border: 0;
  border-radius: 0;
  background: var(--paper);
  box-shadow: none;
  counter-increment: clause;
}
.clauses .numeral { min-width: 1.1em; color: var(--wax); font-weight: 700; }
.clauses .numeral::before { content: counter(clause); }
.clauses .sentence { flex: 1; }
.clauses .verdict {
  max-width: 13em;
  text-align: end;
  font-size: 0.85rem;
  line-height: 1.15;
  color: var(--gain);
}
.clauses .verdict.unused { color: var(--wax); font-style: italic; }
.clauses .strike { color: var(--faded-ink); }

.tool { color: #cfe2df; }
.tool:hover { background: #27505c; }
dialog { color: var(--ink); background: var(--paper); text-align: start; }
/* A question takes the first focus, but isn't a control. */
dialog h2:focus { outline: none; box-shadow: none; }

/* These lie over the page, so that nothing moves under the click that leaves a field. */
.notices {
  position: fixed;
  inset: auto 0 1rem;
  z-index: 10;
  display: grid;
  gap: 0.4rem;
  width: fit-content;
  max-width: calc(100vw - 1.5rem);
  margin-inline: auto;
}
.notices > div {
  padding: 0.3rem 0.9rem;
  border: 2px solid var(--wax);
  border-radius: 6px;
  background: var(--paper);
  color: var(--wax);
  box-shadow: 0 2px 12px #0006;
}
.notices [role="alert"] {
  display: flex;
  align-items: center;
  justify-content: space-between;
  gap: 0.8rem;
  padding-block: 0.2rem;
}
.notices small { display: block; font-size: 0.85rem; line-height: 1.25; color: var(--faded-ink); }
.notices button { flex: none; }

/* The chart gives the passages, so a narrow table can do without them. */
@media (max-width: 560px), (min-width: 960px) and (max-width: 1220px) {
  .markets :is(th, td):nth-child(2) { display: none; }
}

@media (max-width: 959px) {
  .page > main { grid-template-columns: minmax(0, 1fr); }
}

@media (max-width: 560px) {
  .page > main { gap: 0.6rem; padding: 0 0.4rem 0.6rem; }
  .desk > [role="tablist"] { justify-content: space-between; gap: 0; padding-inline: 0.6rem; }
  .desk > [role="tabpanel"] { padding-inline: 0.5rem; }
  .sheet { padding-inline: 0.6rem; }

  .account table { font-size: 0.85rem; }
  .account :is(th, td) { padding-inline: 0.2rem; font-size: inherit; }
  .account :is(th, td):first-child { padding-inline-start: 0.5rem; }
  .account :is(th, td):last-child { padding-inline-end: 0.5rem; }

  /* There's no margin on a phone, so each note goes under its clause. */
  .clauses > li { flex-wrap: wrap; gap: 0 0.25rem; }
  .clauses .verdict { order: 1; flex: 1 0 100%; max-width: none; padding-bottom: 0.25rem; }
}
