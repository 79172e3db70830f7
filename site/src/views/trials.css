.trials { display: grid; grid-template-columns: minmax(0, 1fr); gap: 0.5rem; }
.trials > button { justify-self: start; }
.route-taken { white-space: normal; line-height: 1.25; }
i { color: var(--faded-ink); }
