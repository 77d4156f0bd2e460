.board {
  overflow: hidden;
  border: 1px solid var(--border);
  border-radius: var(--radius);
  background:
    linear-gradient(#5d7f9c14 1px, transparent 0) center / 20px 20px,
    linear-gradient(90deg, #5d7f9c14 1px, transparent 0) center / 20px 20px,
    #fbfcfd;
}

.board :global(.zoomable-frame) { background: none; }

/* The bench never reaches the top right corner, so the zoom buttons go there. */
.board :global(div:has(> button)) { top: 0.5rem; bottom: auto; }
.board :global(svg[role=img]) { max-height: max(20rem, 100dvh - 20rem); }

.controls { display: flex; align-items: center; gap: 1rem; margin: 0.6rem 0; }
.controls button { flex: none; width: 6rem; }
.controls input { flex: 1; }

.legend { margin: 0; padding: 0; columns: 10.5rem; column-gap: 0.4rem; font-size: 0.78rem; list-style: none; }
li { display: flex; align-items: baseline; gap: 0.3rem; margin: 0; padding: 0.15rem 0.3rem; border-radius: 4px; }
li.lit { background: var(--accent); }
li > * { flex: none; }
li > :last-child { margin-left: auto; font-size: 0.72rem; }
a { color: var(--muted-foreground); font-weight: 400; }
