.probe { padding-block: 0.6rem; display: grid; grid-template-columns: minmax(0, 1fr) minmax(9.6rem, 1fr); align-items: center; gap: 0.9rem; }
svg { width: 100%; max-width: 12rem; justify-self: center; border-radius: 50%; cursor: grab; touch-action: none; user-select: none; }

.graticule, .arc { fill: none; stroke: var(--ink); }
.graticule { stroke-width: 0.5; opacity: 0.25; }
.arc { stroke-width: 1; stroke-linecap: round; }
.arc.chosen { stroke-width: 2.2; }
.rim { stroke: var(--ink); }
.spot { fill: rgb(255 205 40 / 0.8); stroke: var(--ink); stroke-width: 1.3; vector-effect: non-scaling-stroke; }

.place { margin: 0.1rem 0 0.4rem; color: var(--ink); font: 700 1.25rem var(--font-heading); }
dl { display: grid; grid-template-columns: 1fr auto; gap: 0.2rem 0.4rem; margin: 0; font-size: 0.85rem; }
dt { color: var(--muted-foreground); font-weight: 400; white-space: nowrap; }
dd { margin: 0; font-weight: 600; font-variant-numeric: tabular-nums; text-align: end; }
