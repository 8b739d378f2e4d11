.score { display: grid; grid-template-columns: minmax(0, 1fr); gap: 0.1rem; padding-block: 0.65rem 0.75rem; }
h2, p { margin: 0; }
h2 { justify-self: start; cursor: help; }
p { display: flex; flex-wrap: wrap; align-items: baseline; justify-content: space-between; gap: 0 0.5rem; }
strong { color: var(--ink); font-size: 1.6rem; font-variant-numeric: tabular-nums; line-height: 1.2; }
small { color: var(--muted-foreground); font-size: 0.78rem; }

.against { flex-wrap: nowrap; font-size: 0.85rem; white-space: nowrap; }
.difference { font-weight: 700; font-variant-numeric: tabular-nums; }
.better { color: var(--good); }
.worse { color: var(--ellipse); }
.rival-name { max-width: 100%; overflow: hidden; color: var(--rival-tint); font-size: 0.78rem; text-overflow: ellipsis; }

.scale { position: relative; align-self: end; height: 0.3rem; margin: 0.4rem 0.3rem 0; border-radius: 1rem; background: linear-gradient(to right, var(--good), var(--rule) 45%); }
i, b { position: absolute; top: 50%; translate: -50% -50%; border-radius: 1rem; }
i { width: 0.55rem; height: 0.55rem; border: 1.5px solid var(--muted-foreground); background: var(--panel); }
b { width: 0.85rem; height: 0.85rem; border: 2px solid var(--panel); background: var(--ellipse); pointer-events: none; }

@media (width < 44rem) {
  .score h2 { font-size: 0.62rem; letter-spacing: 0; }
  strong { font-size: 1.3rem; }
  strong, .difference { overflow-wrap: anywhere; }
  .against { flex-direction: column; font-size: 0.8rem; white-space: normal; }
  .rival-name { white-space: nowrap; }
}
