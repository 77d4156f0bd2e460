header {
  display: flex;
  grid-column: 1 / -1;
  align-items: center;
  gap: 0.25rem;
  min-height: 3rem;
  padding: 0 1rem;
  background: var(--ink);
  color: white;
}

h1 { display: flex; align-items: center; gap: 0.5rem; margin: 0 auto 0 0; font-size: 1.05rem; }
h1 :global(svg) { color: #ff9257; }
header p { flex: 1; margin: 0 0 0 2.9rem; color: #b9c3cd; font-size: 0.85rem; }

.workspace :global([role=tablist]) { min-height: 3rem; padding-inline: 1rem; }
.panel { display: block; position: relative; margin: 0; padding: 1rem; }
.alert { align-items: center; }

@media screen and (min-width: 64rem) {
  .app { display: grid; grid-template: auto minmax(0, 1fr) / 16.5rem minmax(0, 1fr); height: 100dvh; }
  .workspace { display: grid; grid-template: auto minmax(0, 1fr) / minmax(0, 1fr); height: 100%; }
  .panel { overflow-y: auto; }
}

/* On a phone and on paper, the two halves follow one another. */
@media print, (width < 64rem) {
  .halves, .halves > :global(*) { display: block; height: auto; min-width: 0 !important; overflow: visible; }
  .halves > :global([role=separator]) { display: none; }
}

@media print {
  header, .workspace, .app > :global(:is(aside, dialog, .toasts)) { display: none; }
}
