@import "stet/look";

@palette { color: #d9531e; gray: cool }

:root {
  --radius: 7px;
  --ink: #1c2733;
  --accent-ink: #c2410c;
  --good: light-dark(#15803d, #4ade80);
  --bad: light-dark(#c81e1e, #f87171);
  --font-code: ui-monospace, "SF Mono", Menlo, Consolas, "DejaVu Sans Mono", monospace;
}

/* A part's number is in a ring, and a fastener's letter is on a tile, wherever they appear. */
.callout, .letter {
  display: inline-block;
  box-sizing: border-box;
  width: 1.65em;
  border: 1.3px solid var(--foreground);
  font-size: 0.8em;
  font-weight: 700;
  line-height: calc(1.65em - 2px);
  text-align: center;
  vertical-align: 0.08em;
}

.callout { border-radius: 50%; }
.letter { border-radius: 3px; background: var(--foreground); color: var(--background); }

.lead { margin: 0 0 0.8rem; color: var(--muted-foreground); font-size: 0.85rem; }

@page {
  margin: 15mm;
  @bottom-right { content: counter(page) " / " counter(pages); font: 9pt sans-serif; }
}

/* A link to a step stops short of the options, which stay at the top of a phone's screen. */
@media screen and (width < 64rem) {
  :root { scroll-padding-top: 5.5rem; }
}

/* In their usual corner, toasts would cover the manual's problems. */
.toasts { --toasts-inset: auto auto 1rem 1rem; }
