.ocean {
  align-self: start;
  overflow: hidden;
  border-radius: 6px;
  background: var(--paper);
}
footer {
  display: flex;
  flex-wrap: wrap;
  align-items: baseline;
  justify-content: space-between;
  gap: 0 1rem;
  padding: 0.4rem 0.9rem 0.5rem;
  font-size: 0.85rem;
  color: var(--faded-ink);
}
.visiting, .visiting button { background: var(--wax); color: var(--paper); font-size: 0.85rem; }

/* The chart stays in sight beside a long journal, if the window has room for all of it. */
@media (min-width: 960px) and (min-height: 700px) {
  .ocean { position: sticky; top: 0.75rem; }
}
