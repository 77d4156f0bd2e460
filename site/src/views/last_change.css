section { padding-top: 0.8rem; border-top: 1px solid var(--border); }

h2 {
  margin: 0 0 0.3rem;
  color: var(--muted-foreground);
  font-size: 0.7rem;
  letter-spacing: 0.08em;
  text-transform: uppercase;
}

ul { margin: 0; padding: 0; font-size: 0.82rem; list-style: none; }
li { margin: 0; overflow-wrap: anywhere; }
.more { color: var(--good); }
.less { color: var(--bad); }
