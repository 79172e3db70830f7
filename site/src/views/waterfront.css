.waterfront { display: block; width: 100%; height: auto; border-radius: 3px; }

/* The sky is clear on the kusi, and hazy on the kaskazi. */
stop { transition: stop-color 1.2s; }
.zenith { stop-color: #6fb0bd; }
.horizon { stop-color: #f8e2ae; }
[data-wind="kaskazi"] .zenith { stop-color: #8c7fa8; }
[data-wind="kaskazi"] .horizon { stop-color: #f4b27c; }

.sun { fill: #fff6d8; }
.cloud { stroke: #fff; stroke-width: 7; stroke-linecap: round; opacity: 0.35; }
.sea { fill: #1f6470; }
.ripples { stroke: #bfe6dd; stroke-width: 1.5; stroke-linecap: round; opacity: 0.5; }
.shore { fill: #e4c98c; }
.town { fill: #c4a684; }

.wall { fill: #fdf6e6; stroke: #b79d6e; }
.battlements { stroke: #fdf6e6; stroke-width: 6; stroke-dasharray: 5 4; }
.window { fill: #35505c; }
.door { fill: #6b3a1a; }
.dome { fill: #2f8f8a; stroke: #1c5f5c; }
.palm { fill: #2c6a45; }
.trunk { fill: none; stroke: #6b4a28; stroke-width: 3; }

@media (prefers-reduced-motion: no-preference) {
  .bobbing { animation: bob 3.4s ease-in-out infinite alternate; }
}

@keyframes bob {
  from { rotate: -2deg; }
  to { rotate: 2deg; translate: 0 1px; }
}
