/* These lie over the page, so that nothing moves under the click that leaves a field. */
.refusals {
  position: fixed;
  inset: auto 0 1rem;
  z-index: 10;
  width: fit-content;
  max-width: calc(100vw - 1.5rem);
  margin-inline: auto;
  padding: 0.3rem 0.9rem;
  border: 2px solid var(--wax);
  border-radius: 6px;
  background: var(--paper);
  color: var(--wax);
  box-shadow: 0 2px 12px #0006;
}
.refusals :global([role="alert"]) {
  display: flex;
  align-items: center;
  justify-content: space-between;
  gap: 0.8rem;
  padding-block: 0.2rem;
}
.refusals :global(button) { flex: none; }
