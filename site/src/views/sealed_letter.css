.sealed > footer { flex-wrap: nowrap; align-items: center; gap: 0.7rem; color: var(--wax); }
