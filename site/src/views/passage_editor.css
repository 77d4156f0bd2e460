.passage {
  display: grid;
  grid-template-columns: minmax(0, 1fr);
  gap: 0.3rem;
  padding: 0.2rem 0.6rem 0.6rem;
  border: 1px dashed var(--input);
  border-radius: var(--radius);
}

.included { border: 1px solid var(--border); background: var(--muted); }
.heading { display: flex; align-items: center; gap: 0.6rem; }
b { font-size: 0.8rem; }
small { flex: 1; margin: 0; color: var(--muted-foreground); }
.included small { color: var(--primary-text); }

.passage :global(textarea) { width: 100%; min-height: 3rem; font: 0.82rem/1.55 var(--font-code); }
.passage:not(.included) :global(textarea) { color: var(--muted-foreground); }
