.editor { display: grid; grid-template-columns: minmax(0, 1fr); gap: 0.75rem; }
.row { --gap: 0.4rem; }

.settings { display: grid; grid-template-columns: auto minmax(0, 1fr); align-items: center; gap: 0.4rem 0.8rem; }
.settings > :is(label, span) { color: var(--muted-foreground); font-size: 0.8rem; font-weight: 500; }
.settings > :is(input, select) { width: 100%; }
#title { font-weight: 700; }

.notation {
  display: grid;
  grid-template-columns: fit-content(45%) 1fr;
  gap: 0.2rem 1rem;
  margin: 0;
  padding-top: 0.8rem;
  border-top: 1px solid var(--border);
  font-size: 0.78rem;
}

dt { color: var(--foreground); font-family: var(--font-code); overflow-wrap: anywhere; }
dd { margin: 0; color: var(--muted-foreground); }
.lead { font-size: 0.78rem; }
