@import "stet/look";

@palette { color: #1f5f7a; gray: neutral }

/* The colors are those of a school atlas. Each view's own rules are in a sheet beside it. */
:root {
  --font-heading: "Iowan Old Style", "Palatino Linotype", Palatino, Georgia, "Liberation Serif", serif;
  --paper: light-dark(#f4efe4, #12181d);
  --panel: light-dark(#fffdf8, #1b232a);
  --rule: light-dark(#e2dac8, #303c46);
  --ink: light-dark(#1e3442, #dfe8ec);
  --sea: light-dark(#cfe5ec, #1c3a4c);
  --length-tint: light-dark(#b8480f, #ffa368);
  --spacing-tint: light-dark(#4a48b8, #aaa8ff);
  --ellipse: light-dark(#c8432f, #ff9582);
  --good: light-dark(#1c7a48, #6fd6a0);
  --kept-tint: light-dark(#0b6d86, #62cbe6);
  --rival-tint: light-dark(#c01485, #ff86d0);
  --coast: light-dark(#6f7f78, #0f2330);
}

html, body { background: var(--paper); }

.page { max-width: 96rem; margin-inline: auto; padding: 0.9rem clamp(0.75rem, 2vw, 1.75rem) 2rem; }
.page > main { display: grid; grid-template-columns: minmax(0, 1fr); gap: 0.75rem; }

.masthead { display: flex; flex-wrap: wrap; align-items: center; justify-content: space-between; gap: 0.5rem 1rem; margin-block-end: 0.75rem; }
.masthead hgroup { display: flex; flex: 1 1 22rem; flex-flow: row wrap; align-items: baseline; gap: 0.1rem 1rem; }
.masthead h1 { color: var(--ink); font-size: 1.75rem; }
.actions { display: flex; flex-wrap: wrap; gap: 0.25rem; }

.panel { min-width: 0; padding: 0.85rem 1rem; border: 1px solid var(--rule); border-radius: 0.75rem; background: var(--panel); }
:where(.panel) h2 { margin: 0; color: var(--ink); font-size: 1.25rem; }
.eyebrow { color: var(--muted-foreground); font: 600 0.72rem var(--font-sans); letter-spacing: 0.07em; text-transform: uppercase; }

/* These can quote a name of 40 letters with no space in it. */
.confirm, .toast { overflow-wrap: anywhere; }

.bench { display: grid; grid-template-columns: minmax(0, 1fr) clamp(23rem, 30%, 27rem); gap: 0.75rem; }

.bench-column { display: grid; grid-template: 1fr auto / minmax(0, 1fr); gap: 0.75rem; }
.cards { display: grid; grid-template-columns: repeat(3, minmax(0, 1fr)); gap: 0.75rem; }

@media (prefers-reduced-motion: no-preference) {
  .gliding :is(.map, .plot) :is(path, circle, text, .grip, .pin) {
    transition: 450ms ease-in-out;
    transition-property: d, transform, left, top;
  }
}

.length { --tint: var(--length-tint); }
.spacing { --tint: var(--spacing-tint); }

.sea { fill: var(--sea); }
.land { fill: light-dark(#e9e2c4, #6b6f58); stroke: var(--coast); stroke-width: 0.7; stroke-linejoin: round; }
.land-0 { fill: light-dark(#d3e0b0, #546e4e); }
.land-1 { fill: light-dark(#f5dfa4, #7d6f42); }
.land-2 { fill: light-dark(#f0d0bb, #7a5e52); }
.land-3 { fill: light-dark(#e0d2e6, #655c7a); }
.land-4 { fill: light-dark(#c4e0c6, #477062); }
.land-5 { fill: light-dark(#fbfaf4, #6f7f8a); }

/* In one column, the curves come straight after the map, so that both are in sight during a drag. */
@media (width < 60rem) {
  .bench { grid-template-columns: minmax(0, 1fr); }
  .bench-column { display: contents; }
  .bench .cards, .bench .probe { order: 1; }
}

@media (width < 44rem) {
  .masthead h1 { font-size: 1.5rem; }
  .actions { gap: 0; }
  .actions button:not(.icon) { padding-inline: 0.4rem; }
  .actions button:not(.icon) svg { display: none; }
  .panel { padding-inline: 0.7rem; }
  .cards { grid-template-columns: minmax(0, 1fr); gap: 0.4rem; }
  .bench .cards { grid-template-columns: repeat(3, minmax(0, 1fr)); }
}
