.app { display: grid; grid-template: auto minmax(0, 1fr) / 16.5rem minmax(0, 1fr); height: 100dvh; }

header {
  display: flex;
  grid-column: 1 / -1;
  align-items: center;
  gap: 0.5rem;
  padding: 0.55rem 1rem;
  background: var(--ink);
  color: white;
}

h1 { margin: 0; font-size: 1.05rem; }
main { display: grid; grid-template: 100% / 1fr 1fr; }
.desk { padding: 1rem; overflow-y: auto; background: var(--muted); }
