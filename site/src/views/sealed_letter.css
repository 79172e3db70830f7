.seal { width: 2.8rem; height: 2.8rem; flex: none; }
.sealed > footer { flex-wrap: nowrap; align-items: center; gap: 0.7rem; color: var(--wax); }
