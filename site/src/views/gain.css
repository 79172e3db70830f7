.gain { color: var(--gain); font-weight: 700; }
.gain.loss { color: var(--wax); }
