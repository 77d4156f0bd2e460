.sheet {
  --rule: #d5dae0;
  max-width: 50rem;
  margin: 0 auto;
  background: white;
  color: var(--ink);
  font-size: 0.85rem;
  print-color-adjust: exact;
}

@media screen {
  .sheet { padding: clamp(1rem, 5%, 2.5rem); box-shadow: 0 1px 3px #0003, 0 8px 28px #0002; }
}

header { display: grid; grid-template-columns: 1.15fr 1fr; align-items: center; gap: 0.5rem; }
h2 { margin: 0.2rem 0 0.5rem; font: 700 clamp(1.3rem, 5vw, 2rem) var(--font-code); white-space: nowrap; }
.stamp { margin: 0 0 0.3rem; color: var(--ink); font-weight: 700; }
.specification { margin: 0; color: var(--muted-foreground); }

.kicker {
  margin: 0;
  color: var(--accent-ink);
  font-size: 0.72rem;
  font-weight: 700;
  letter-spacing: 0.1em;
  text-transform: uppercase;
}

h3 {
  display: flex;
  flex-wrap: wrap;
  align-items: baseline;
  justify-content: space-between;
  margin: 1.1rem 0 0.6rem;
  padding-bottom: 0.3rem;
  border-bottom: 2px solid var(--ink);
  font-size: 1.1rem;
  break-after: avoid;
}

h3 small { color: var(--muted-foreground); font-size: 0.75rem; font-weight: 400; letter-spacing: 0; }

.contents, .parts { margin: 0; padding: 0; list-style: none; }
.contents { columns: 2 13rem; }
.parts { margin-top: 1rem; columns: 3 10rem; }
li { margin: 0; padding: 0.12rem 0; overflow-wrap: anywhere; break-inside: avoid; }
.contents a { color: inherit; font-weight: 400; text-decoration: none; }
.contents a:hover { text-decoration: underline; }
.contents b { display: inline-block; min-width: 1.2rem; color: var(--accent-ink); }

footer { padding-top: 0.6rem; border-top: 2px solid var(--ink); color: var(--muted-foreground); break-before: avoid; }
.fresh-page { break-before: page; }

.shift { display: inline; margin-left: 0.4rem; color: var(--muted-foreground); font-size: 0.68rem; white-space: nowrap; }
.shift.added { padding: 0.05rem 0.35rem; border-radius: 3px; background: #dcfce7; color: #166534; font-weight: 700; }
@media print { .shift { display: none; } }

/* These sizes keep the largest build's cover and parts list to a page each. */
@media print {
  header :global(svg) { height: 48mm; }
  .sheet :global(#figure-1 svg) { height: 160mm; }
  .contents { columns: 3; }
}
