.letters {
  display: grid;
  grid-template-columns: repeat(auto-fill, minmax(17rem, 1fr));
  gap: 0.8rem;
  padding: 0;
  list-style: none;
}
.letters > li { display: flex; flex-direction: column; gap: 0.4rem; margin: 0; }
header { display: flex; align-items: baseline; justify-content: space-between; gap: 0.5rem; }
small, figcaption, cite { color: var(--faded-ink); font-size: 0.85rem; }
blockquote { flex: 1; margin: 0; padding: 0; border: 0; color: inherit; font-style: italic; }
cite { display: block; text-align: end; font-style: normal; }

.histories {
  display: grid;
  grid-template-columns: repeat(3, 1fr);
  gap: 0.8rem;
  padding-top: 0.5rem;
  border-top: 1px solid var(--rule);
}
figure { margin: 0; text-align: center; }
figure > svg { width: 100%; }
polyline { fill: none; stroke: #b2412e; stroke-width: 1.4; stroke-linejoin: round; }
[data-good="gold"] polyline { stroke: #a87612; }
[data-good="porcelain"] polyline { stroke: #2b4f9e; }
