.curves { display: flex; flex-direction: column; gap: 0.6rem; }

.plots {
  display: grid;
  flex: 1;
  grid-auto-flow: column;
  grid-template: auto minmax(13.5rem, 1fr) auto / 0.9rem repeat(2, minmax(0, 1fr));
  gap: 0.7rem 1.3rem;
  padding-inline-end: 0.4rem;
}
h2 { margin: 0; color: var(--tint); font: 700 0.95rem var(--font-sans); white-space: nowrap; }
h2 small { color: var(--muted-foreground); font-size: 0.75rem; font-weight: 400; }
@media (width < 25rem) { h2 small { display: block; } }

/* Each label has no size of its own, so that its middle falls on its line. */
.latitudes, .axis { display: flex; justify-content: space-between; color: var(--muted-foreground); font-size: 0.7rem; }
.latitudes { grid-area: 1 / 1 / 4; display: grid; grid-template-rows: subgrid; }
.latitudes > div { grid-row: 2; display: flex; flex-direction: column-reverse; justify-content: space-between; }
.latitudes span { line-height: 0; }
.axis { margin-block-start: -0.15rem; line-height: 1; }
.axis span { display: flex; justify-content: center; width: 0; }

.plot { position: relative; }
.plot > svg { position: absolute; width: 100%; height: 100%; overflow: visible; }
path { fill: none; vector-effect: non-scaling-stroke; stroke-linejoin: round; }
.rule { stroke: var(--rule); }
.region { fill: var(--tint); opacity: 0.12; }
.curve { stroke: var(--tint); stroke-width: 2.5; }
.wanted { stroke: var(--good); stroke-width: 1.5; stroke-dasharray: 4 3; }
.rival-curve { stroke: var(--rival-tint); stroke-width: 2; }

.tools { display: flex; flex-wrap: wrap; align-items: center; gap: 0.5rem; }
.tools .eyebrow { width: 2.85rem; } /* It's fixed for the same reason as Shading's, in map_panel.css. */
.smooth { margin-inline-start: auto; }
