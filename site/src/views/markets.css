.price {
  padding: 0.05em 0.4em;
  border-radius: 1em;
  font-variant-numeric: lining-nums tabular-nums;
}
.cheapest { background: #cfe6df; color: #124c44; font-weight: 700; }
.dearest { background: #f1d288; color: #5c3b00; font-weight: 700; }
i { color: var(--faded-ink); }
.stale { color: var(--wax); }
