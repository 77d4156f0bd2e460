.bag { display: flex; flex-wrap: wrap; gap: 0.4rem; margin: 0; padding: 0; list-style: none; }

li {
  display: grid;
  flex: 1 1 auto;
  grid-template-rows: auto 1fr;
  align-items: center;
  gap: 0.2rem;
  min-width: 0;
  margin: 0;
  padding: 0.45rem 0.6rem;
  border: 1px solid var(--rule);
  border-radius: 4px;
  break-inside: avoid;
}

p { margin: 0; }
svg { max-width: 100%; fill: #dde3e8; stroke: var(--ink); stroke-linejoin: round; }
svg * { vector-effect: non-scaling-stroke; }
.hole { fill: white; }
