aside {
  display: grid;
  grid-template-columns: repeat(auto-fill, minmax(14rem, 1fr));
  align-content: start;
  gap: 0.9rem;
  padding: 1rem;
  overflow-y: auto;
  border-right: 1px solid var(--border);
}

.plate {
  display: grid;
  margin: 0;
  padding: 0.5rem 0.8rem;
  border: 2px solid var(--foreground);
  border-radius: var(--radius);
}

.plate strong { font: 700 1.35rem var(--font-code); letter-spacing: 0.04em; }

legend, .plate small {
  padding: 0;
  color: var(--muted-foreground);
  font-size: 0.7rem;
  font-weight: 700;
  letter-spacing: 0.08em;
  text-transform: uppercase;
}

legend { margin-bottom: 0.25rem; }
fieldset { display: block; margin: 0; padding: 0; border: 0; }
.choices { display: flex; gap: 2px; padding: 2px; border-radius: var(--radius); background: var(--muted); }

label {
  position: relative;
  display: block;
  flex: auto;
  padding: 0.45rem 0.3rem;
  border-radius: calc(var(--radius) - 2px);
  font-size: 0.82rem;
  font-weight: 500;
  text-align: center;
  white-space: nowrap;
}

label:hover { background: var(--background); }
label:has(:checked) { background: var(--foreground); color: var(--background); }
label:has(:focus-visible) { outline: 2px solid var(--ring); outline-offset: 2px; }
input { position: absolute; inset: 0; width: 100%; height: 100%; margin: 0; opacity: 0; cursor: pointer; }

/* On a phone the options are one row that stays in sight, so that their effect can be seen. */
@media screen and (width < 64rem) {
  aside {
    position: sticky;
    top: 0;
    z-index: 5;
    display: flex;
    padding: 0.5rem 1rem;
    overflow-x: auto;
    border-right: 0;
    border-bottom: 1px solid var(--border);
    background: var(--background);
  }

  fieldset { flex: none; }
  label { padding-inline: 0.45rem; }
  .plate, aside > :global(section) { display: none; }
}
