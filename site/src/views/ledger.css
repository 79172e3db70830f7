.stack { --gap: 0.55rem; }
.worths { display: block; width: 100%; height: auto; }
.worths text { text-anchor: middle; font-size: 14px; fill: var(--ink); }
.worths .year { fill: var(--faded-ink); }
.worths rect { fill: #d2a040; }
.worths path { stroke: var(--faded-ink); }
.ports { white-space: normal; }
