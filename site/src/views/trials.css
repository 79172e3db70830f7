.trials { display: grid; grid-template-columns: minmax(0, 1fr); gap: 0.5rem; }
.trials > button { justify-self: start; }
.route-taken { white-space: normal; line-height: 1.25; }
.trials :global(th) { white-space: normal; }
.row-link { white-space: nowrap; }
.no-trial { padding-inline-start: 1em; }
i { color: var(--faded-ink); }

.tally { display: grid; gap: 0.4rem; font-size: 0.95rem; }
dl { display: flex; flex-wrap: wrap; gap: 0.3rem 1.8rem; margin: 0; line-height: 1.2; }
dt { font-size: 0.82rem; font-weight: 400; color: var(--faded-ink); }
dd { margin: 0; font-size: 1.2rem; font-weight: 700; }

.trials td.opened { padding: 0; }
.journal { display: grid; grid-template-columns: minmax(0, 1fr); gap: 0.6rem; padding: 0.6rem; background: #dfe3e0; white-space: normal; }
.caveat { padding-inline-start: 0.5rem; border-inline-start: 3px solid var(--wax); color: var(--wax); }
