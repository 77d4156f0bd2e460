form { display: flex; gap: 0.5rem; max-width: none; margin: 0; }
form input { flex: 1; min-width: 0; }

h2 { margin: 1.2rem 0 0.5rem; font-size: 1rem; }
.revisions { margin: 0; padding: 0; columns: 14rem; font-size: 0.87rem; list-style: none; }
.revisions li { margin: 0; padding: 0.15rem 0; break-inside: avoid; }
[aria-current] { color: var(--foreground); font-weight: 700; text-decoration: none; }

.issued { max-height: 14rem; margin: 0.8rem 0 0.5rem; font-size: 0.85rem; }
.edition { display: grid; justify-items: start; }
.note { white-space: normal; overflow-wrap: anywhere; }
button[aria-pressed=true] { background: none; color: var(--foreground); font-weight: 700; }
