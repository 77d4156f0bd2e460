h2 { margin: 0 0 0.6rem; font-size: 1.1rem; }
.results { transition: opacity 0.2s; }
.stale { opacity: 0.45; }
.findings { display: grid; gap: 0.4rem; margin: 0 0 0.8rem; padding: 0; list-style: none; }

li {
  display: flex;
  align-items: center;
  justify-content: space-between;
  gap: 0.75rem;
  margin: 0;
  padding: 0.6rem 0.8rem;
  border-radius: var(--radius);
  background: color-mix(in srgb, var(--bad) 9%, var(--background));
}

li p { margin: 0; font-size: 0.87rem; overflow-wrap: anywhere; }
li small { color: var(--bad); font-weight: 600; }
li button { flex: none; }
