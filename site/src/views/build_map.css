svg { display: block; width: 100%; max-width: 48rem; }
text { fill: var(--muted-foreground); font-size: 10px; }
.major { fill: var(--foreground); font-weight: 700; }
.build { fill: light-dark(#2f9270, #3fb589); cursor: pointer; }
.same { fill: light-dark(#dde2e7, #2b333c); }
.differs { fill: light-dark(#2563eb, #60a5fa); }
.build:hover { stroke: var(--foreground); }

/* A failing build is round as well as red, for those who can't tell red from green. */
.failing { rx: 6px; fill: var(--bad); fill-opacity: 1; }
.chosen { fill: none; stroke: var(--foreground); stroke-width: 2.5; pointer-events: none; }
.caption { min-height: 3em; margin-top: 0.5rem; }
