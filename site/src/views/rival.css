.compare-with { display: flex; flex-wrap: wrap; align-items: center; gap: 0.2rem 1rem; min-width: 0; }
.choice, label { display: flex; align-items: center; gap: 0.5rem; min-width: 0; }
.eyebrow, button { flex: none; }
button { min-height: 1.9rem; }
select { width: 11rem; min-width: 0; min-height: 1.9rem; padding-block: 0; text-overflow: ellipsis; }
@media (width < 44rem) { button :global(svg) { display: none; } }

.rival-key { display: flex; align-items: center; gap: 0.4rem; margin: 0; color: var(--muted-foreground); font-size: 0.78rem; overflow-wrap: anywhere; }
.rival-key i { flex: none; width: 1.1rem; border-top: 2px solid var(--rival-tint); }
.rival-key b { color: var(--rival-tint); }

path { fill: none; stroke: var(--rival-tint); stroke-linecap: round; stroke-linejoin: round; }
.rival-grid { stroke-width: 0.8; opacity: 0.7; }
.casing { stroke: var(--panel); stroke-width: 4.5; opacity: 0.75; }
.grid-casing { stroke-width: 3; }
.on-shading { stroke-width: 1; opacity: 1; }
.rival-outline { stroke-width: 2; }
.rival-route { stroke-width: 2.6; }

/* The drawing shrinks with the screen. */
@media (width < 44rem) {
  .rival-grid { stroke-width: 1.3; }
  .grid-casing { stroke-width: 5.5; }
  .on-shading { stroke-width: 2; }
  .rival-outline, .rival-route { stroke-width: 4; }
}
