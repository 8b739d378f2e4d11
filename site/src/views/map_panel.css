.map-panel { display: flex; flex-direction: column; justify-content: space-between; gap: 0.3rem; }
header { display: flex; align-items: center; justify-content: space-between; gap: 0 1rem; }

/* A long name stays on one line, so that the map doesn't jump when a drag changes the title. */
h2 { flex: 1; max-width: 100%; overflow: hidden; text-overflow: ellipsis; white-space: pre; }

@media (width < 44rem) { header { flex-direction: column; align-items: start; } }

.options { display: flex; flex-wrap: wrap; align-items: center; gap: 0.4rem 1.25rem; }
.options label { display: flex; align-items: center; gap: 0.5rem; }

/* The test browser turns capitals off as it places a tip, and that mustn't rewrap the options. */
.row .eyebrow { width: 3.7rem; }

.meridian { flex: 1 1 11rem; max-width: 20rem; margin-inline-start: auto; }
.meridian input { flex: 1; min-width: 0; }
.longitude { width: 2.8rem; font-size: 0.85rem; font-variant-numeric: tabular-nums; }

footer { display: flex; flex-wrap: wrap; align-items: center; justify-content: space-between; gap: 0.2rem 1rem; }
.cap-note { font-size: 0.78rem; font-style: italic; }

/* Under shading the map loses its own colors, so that what's left matches the key. The lands lie
   over the shading, and let it through. */
.shaded { --sea: light-dark(#ffffff, #232d35); --ellipse: var(--ink); --ellipse-fill: color-mix(in srgb, var(--panel) 50%, transparent); }
.shaded :global(.land) { fill: color-mix(in srgb, var(--ink) 24%, transparent); stroke: var(--ink); stroke-width: 1.1; }
