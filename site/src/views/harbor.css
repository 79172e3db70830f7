h2 { font-size: 1.25rem; }
.onward { align-self: end; }

.welcome {
  display: grid;
  gap: 0.6rem;
  padding: 1.1rem 1.4rem;
  font-style: italic;
  font-size: 1.04rem;
}
.signature { text-align: end; }

.log { display: grid; gap: 0.35rem; margin: 0; padding: 0; list-style: none; }
.log > li {
  display: grid;
  grid-template-columns: 2.4rem minmax(0, 1fr);
  align-items: center;
  margin: 0;
}
.month { font-size: 0.85rem; color: var(--faded-ink); }
.word { font-size: 0.92rem; font-style: italic; }

.ship {
  display: flex;
  flex-wrap: wrap;
  align-items: center;
  gap: 0.3rem 0.8rem;
  padding: 0.4rem 0.7rem;
}
.ship p { flex: 1 1 8rem; line-height: 1.25; }
.ship small { display: block; color: var(--faded-ink); font-size: 0.88rem; }
.ship :global(.gain) { font-size: 1.25rem; }
.away { border: 1px dashed #a88f5c; border-radius: 3px; }

.standing {
  display: flex;
  flex-wrap: wrap;
  align-items: baseline;
  justify-content: space-between;
  gap: 0 1rem;
  padding-top: 0.2rem;
}
.standing span { font-size: 0.85rem; color: var(--faded-ink); }

.ending { display: grid; justify-items: center; gap: 0.5rem; padding: 1.2rem; text-align: center; }
.final { font-size: 1.6rem; line-height: 1.2; color: var(--wax); }
