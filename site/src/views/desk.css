.verdict {
  display: flex;
  flex-wrap: wrap;
  align-items: center;
  gap: 0.3rem 0.75rem;
  min-height: 3rem;
  padding: 0.3rem 1rem;
  border-bottom: 1px solid var(--border);
}

p { flex: 1; margin: 0; font-size: 0.83rem; overflow-wrap: anywhere; }
button { flex: none; }
.verdict p { --tone: var(--bad); display: flex; align-items: center; gap: 0.45rem; }
.verdict p.finished { --tone: var(--good); }
.verdict p.superseded { --tone: light-dark(#b45309, #fbbf24); }
.verdict:has(button + button) p { flex-basis: 100%; }
.verdict b, .verdict p :global(svg) { flex: none; color: var(--tone); }

.problems { margin: 0; padding: 0.3rem 1rem; border-top: 2px solid var(--bad); list-style: none; }
li { display: flex; align-items: center; gap: 0.75rem; margin: 0; padding: 0.3rem 0; }

@media screen {
  .desk { display: flex; flex-direction: column; height: 100%; }
  .paper { position: relative; flex: 1; padding: 1rem; background: light-dark(#e4e8ec, #0b0e12); }
  .problems { max-height: 11rem; overflow-y: auto; background: color-mix(in srgb, var(--bad) 9%, var(--background)); }
}

@media screen and (min-width: 64rem) {
  .paper { overflow-y: auto; }
}

@media screen and (width < 64rem) {
  .paper { order: 1; padding: 0.5rem; }
  .verdict { border-top: 1px solid var(--border); }
}

@media print {
  .draft, button, .verdict:has(.finished) { display: none; }
}
