.step {
  display: flex;
  flex-wrap: wrap;
  gap: 0.5rem 1.25rem;
  padding: 1rem 0;
  border-top: 1px solid var(--rule);
  break-inside: avoid;
}

.step:first-of-type { padding-top: 0.25rem; border-top: 0; }
.words { flex: 1 1 12rem; min-width: 0; overflow-wrap: anywhere; }
.step :global(figure) { flex: 1.3 1 16rem; }

h4 { display: flex; align-items: baseline; gap: 0.55rem; margin: 0; font-size: 1rem; }
.step-number { flex: none; color: var(--accent-ink); font-size: 1.7rem; font-weight: 800; line-height: 1; }
p { margin: 0.5rem 0 0; line-height: 1.65; }
a { color: var(--accent-ink); font-weight: 600; }
a, .unbroken { white-space: nowrap; }

.step { position: relative; }
.step > button { position: absolute; top: 0.5rem; right: 0; color: var(--muted-foreground); }
@media print { .step > button { display: none; } }

mark { padding: 0 0.15rem; border-radius: 3px; outline: 1.5px solid #c81e1e; background: #fee2e2; color: #991b1b; }

@media print {
  .step { padding: 0.6rem 0; }
  .step :global(figure) { flex: 0 0 80mm; }
}

/* A manual has thousands of faces, so the browser skips the figures that are out of sight. */
@media screen {
  .step :global(figure > svg) { content-visibility: auto; aspect-ratio: 330 / 260; }
}
