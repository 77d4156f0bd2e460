svg { display: block; width: 100%; }

.wood { --tint: #e6bd83; }
.paint { --tint: #5d7f9c; }
.zinc { --tint: #ccd4da; }
.rubber { --tint: #51565c; }
.enamel { --tint: #ee7036; }

.solid { stroke: var(--ink); stroke-width: 0.7; stroke-linejoin: round; }
.solid.fitted { --tint: #f6f6f4; stroke: #6f777f; stroke-width: 0.55; }
.solid.lit { --tint: #ffd23f; }
.face-top { fill: color-mix(in srgb, var(--tint), white 28%); }
.face-front { fill: var(--tint); }
.face-side { fill: color-mix(in srgb, var(--tint), #1c2733 22%); }
.face-holes { stroke-width: 1.7; stroke-linecap: round; opacity: 0.55; }

.outline { fill: none; stroke: var(--ink); stroke-width: 1.1; }
.guide { stroke: var(--accent-ink); stroke-width: 1.1; stroke-dasharray: 3 2; pointer-events: none; }

.balloon line { stroke: var(--ink); stroke-width: 0.9; }
.tip { fill: var(--ink); stroke: white; stroke-width: 0.8; }
.ring { fill: white; stroke: var(--ink); stroke-width: 1.3; }
.lit .ring { fill: #ffd23f; }

text {
  fill: var(--ink);
  font-size: 12.5px;
  font-weight: 700;
  text-anchor: middle;
  dominant-baseline: central;
}

figure { margin: 0; break-inside: avoid; }
figcaption { color: var(--muted-foreground); font-size: 0.75rem; text-align: center; overflow-wrap: anywhere; }
