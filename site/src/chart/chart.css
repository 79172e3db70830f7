.chart { display: block; width: 100%; height: auto; user-select: none; }
.chart text { text-anchor: middle; }
.border { fill: none; stroke: var(--gold); stroke-width: 1.5; opacity: 0.7; }

.land { fill: #e4cf9f; stroke: #8a6a3a; stroke-width: 1.3; stroke-linejoin: round; }
.stipple { fill: #b3955c; opacity: 0.5; }
.shoals { fill: none; stroke: #7fc4bb; stroke-width: 12; stroke-linejoin: round; opacity: 0.22; }
.shoals.wide { stroke-width: 30; opacity: 0.1; }
.regions { fill: #a0824c; font-size: 20px; font-style: italic; letter-spacing: 0.25em; }

.rhumb { stroke: var(--gold); stroke-width: 0.8; opacity: 0.16; }
.ring { fill: none; stroke: var(--gold); stroke-width: 5; stroke-dasharray: 1.5 5.2; }
.rose { fill: #f0dba6; }
.rose.shaded { fill: #b98a35; }
.lane {
  fill: none;
  stroke: #d6efe6;
  stroke-width: 2;
  stroke-dasharray: 0.1 8;
  stroke-linecap: round;
  opacity: 0.45;
}
.months circle { fill: #174b58; }
.months text { fill: #bfe3dc; font-size: 18px; }

.gust {
  fill: none;
  stroke: #cfeee8;
  stroke-width: 2;
  stroke-linecap: round;
  stroke-linejoin: round;
  opacity: 0.3;
}
.date { fill: #f6e7bd; font-size: 36px; }
.wind { fill: #a9d6d0; font-size: 22px; font-style: italic; }

.port circle { fill: var(--paper); stroke: var(--ink); stroke-width: 3; }
.port.home circle { fill: var(--wax); stroke: var(--paper); }
.port circle.danger { fill: #c2361f55; stroke: #ff9b7d; stroke-width: 2; stroke-dasharray: 4 4; }
.port text {
  fill: var(--ink);
  stroke: #e9d7ac;
  stroke-width: 5;
  stroke-linejoin: round;
  paint-order: stroke;
}
.name { font-size: 25px; font-weight: 700; }
.port .happening { font-size: 19px; font-style: italic; fill: var(--wax); }

@media (max-width: 560px) {
  .name { font-size: 30px; }
  .port .happening { font-size: 23px; }
  .months circle { r: 14px; }
  .months text { font-size: 25px; }
  .wind { font-size: 28px; }
}

@media (prefers-reduced-motion: no-preference) {
  .gust { animation: blow 4.2s linear infinite; }
}

@keyframes blow {
  from { translate: -24px 0; opacity: 0; }
  40%, 60% { opacity: 0.5; }
  to { translate: 24px 0; opacity: 0; }
}
