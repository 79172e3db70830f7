.hull { fill: #5b3418; stroke: #f3e3bb; stroke-width: 1; stroke-linejoin: round; }
.sail { stroke: #fff6de; stroke-width: 1.2; stroke-linejoin: round; }
.mast { stroke: #3b2210; stroke-width: 1.8; }
.mail path { fill: var(--paper); stroke: var(--wax); stroke-width: 1.5; stroke-linejoin: round; }
.rumor text {
  fill: var(--paper);
  stroke: var(--night);
  stroke-width: 3;
  paint-order: stroke;
  font-size: 26px;
  font-weight: 700;
}
