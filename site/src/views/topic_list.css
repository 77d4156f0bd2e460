.topics { gap: 3px; }
.topics > :global(li) { padding-block: 0.1rem; }
.topic { display: flex; flex: 1; align-items: center; gap: 0.5rem; min-width: 0; }
.position { flex: none; width: 1.4rem; color: var(--primary-text); text-align: right; }
.title { flex: 1 0 40%; font-weight: 600; text-align: left; overflow-wrap: anywhere; }
.tags { color: var(--muted-foreground); font-size: 0.72rem; text-align: right; }
.absent .position, .absent .title { color: var(--muted-foreground); font-weight: 400; }
.title:hover { text-decoration: underline; }

form { display: flex; gap: 0.5rem; max-width: none; margin-bottom: 0.8rem; }
form input { flex: 1; min-width: 0; }
