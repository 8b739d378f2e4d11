.route, .straight { fill: none; stroke: var(--ink); stroke-linecap: round; }
.route { stroke-width: 1.6; }
.route.chosen { stroke-width: 3; }
.straight { stroke-width: 1.4; stroke-dasharray: 5 5; }

.pin {
  position: absolute;
  display: grid;
  place-items: center;
  width: var(--pin-size, 1.3rem);
  height: var(--pin-size, 1.3rem);
  translate: -50% -50%;
  border: 1.5px solid var(--ink);
  border-radius: 50%;
  background: var(--panel);
  color: var(--ink);
  font-size: 0.7rem;
  font-weight: 700;
  line-height: 1;
  cursor: grab;
  touch-action: none;
  user-select: none;
  -webkit-tap-highlight-color: transparent;
  transition: background-color 100ms, color 100ms;
}
.pin.chosen { background: var(--ink); color: var(--panel); }
.pin.aimed { z-index: 1; }
.pin::after { content: ""; position: absolute; inset: -0.4rem; }

.panel { display: grid; grid-template-columns: repeat(auto-fit, minmax(min(12rem, 100%), 1fr)); align-items: center; gap: 0.15rem 0.5rem; padding-block: 0.6rem; text-align: start; font-size: 0.85rem; }
.half { display: grid; gap: 0.15rem; }
.panel[aria-pressed="true"] { border-color: var(--ink); }
.heading { display: flex; align-items: baseline; gap: 0.5rem; white-space: nowrap; }
.heading strong { color: var(--ink); font: 700 1rem var(--font-heading); }
.remark { color: var(--length-tint); font-size: 0.75rem; }
.ends { color: var(--muted-foreground); font-size: 0.78rem; }
.figure { display: flex; align-items: center; gap: 0.35rem; color: var(--muted-foreground); white-space: nowrap; }
.figure i { flex: 0 1 1rem; border-top: 2.5px solid var(--ink); }
.figure .dashed { border-top: 1.5px dashed var(--ink); }
.figure b { margin-inline-start: auto; color: var(--foreground); font-weight: 600; font-variant-numeric: tabular-nums; }
