.route {
  fill: none;
  stroke-width: 4;
  stroke-linecap: round;
  stroke-linejoin: round;
  stroke-dasharray: 12 10;
}

@media (prefers-reduced-motion: no-preference) {
  .route { animation: march 1.4s linear infinite; }
}

@keyframes march {
  to { stroke-dashoffset: -22; }
}
