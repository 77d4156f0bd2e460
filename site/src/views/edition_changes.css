h2 { margin: 1.2rem 0 0.5rem; font-size: 1rem; }
h3 { margin: 0 0 0.4rem; font-size: 0.9rem; }
.stale { opacity: 0.45; }
ul { margin: 0; padding: 0; font-size: 0.87rem; list-style: none; }

li {
  display: grid;
  grid-template-columns: 8rem minmax(0, 1fr);
  align-items: baseline;
  justify-items: start;
  margin: 0;
  padding: 0.15rem 0;
  overflow-wrap: anywhere;
}

.new { color: var(--good); }
.gone { color: var(--bad); }
.changed { color: light-dark(#2563eb, #60a5fa); }
