/* The forecast stays in sight while a long letter is being changed. */
.forecast {
  position: sticky;
  bottom: 0;
  max-height: var(--tallest-forecast);
  overflow-y: auto;
  display: flex;
  align-items: safe center;
  justify-content: space-between;
  gap: 1rem;
  padding: 0.4rem 1rem;
  border: 1px solid #8db3a8;
  border-radius: 3px;
  background: #dde9db;
  line-height: 1.25;
}
.forecast small {
  display: block;
  font-size: 0.72rem;
  letter-spacing: 0.09em;
  text-transform: uppercase;
  color: #2b5750;
}
.forecast :global(.gain) { font-size: 1.4rem; }

.steps { margin: 0; padding: 0; border: 0; }
.steps > summary {
  min-height: 0;
  padding: 0.1rem 0;
  font-size: 0.92rem;
  font-weight: 400;
  color: var(--faded-ink);
}
