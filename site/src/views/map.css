/* On a short screen the map narrows, so that the scores stay in sight while it's being bent. */
.map { position: relative; width: min(100%, max(38rem, (100dvh - 24.5rem) * 1000 / 520)); margin-inline: auto; --amount-opacity: 0; }
svg { display: block; width: 100%; overflow: visible; user-select: none; }
path { stroke-linejoin: round; stroke-linecap: round; }

.grid, .equator, .outline { fill: none; stroke: var(--ink); }
.grid { stroke-width: 0.6; opacity: 0.25; }
.equator { stroke-width: 0.8; opacity: 0.45; }
.outline { stroke-width: 1.5; }

.land-name {
  fill: var(--ink);
  font: italic 14px var(--font-heading);
  letter-spacing: 0.08em;
  text-anchor: middle;
  dominant-baseline: middle;
}

/* The drawing shrinks with the screen, and the handles on it would otherwise hide it. */
@media (width < 44rem) {
  .map { --dot-size: 0.7rem; --grip-size: 1.4rem; --pin-size: 1rem; }
  .land-name { display: none; }
}
