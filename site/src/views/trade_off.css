figure { display: flex; flex: 1; flex-direction: column; margin: 0; color: var(--muted-foreground); font-size: 0.75rem; }
figcaption { font-size: inherit; text-align: center; }
.chart { position: relative; flex: 1; min-height: 16rem; margin: 0.5rem 1rem 1.5rem 2.2rem; border: solid var(--muted-foreground); border-width: 0 0 1px 1px; background: radial-gradient(at 0 100%, color-mix(in srgb, var(--good) 22%, transparent), transparent 55%); }
.chart span { position: absolute; white-space: nowrap; }
.across { top: calc(100% + 0.25rem); translate: -50%; }
.up { right: calc(100% + 0.6rem); translate: 0 50%; }
.ideal { bottom: 0.2rem; left: 0.4rem; color: var(--good); font-style: italic; }

.dot, i { flex: none; width: 0.6rem; height: 0.6rem; border: 1.5px solid var(--ink); border-radius: 50%; background: var(--panel); color: var(--ink); }
.dot { translate: -50% 50%; }
.dot span { top: 50%; left: 0.8rem; translate: 0 -50%; }
.dot .on-left { left: auto; right: 0.8rem; }
.mine { width: 0.9rem; height: 0.9rem; border-color: var(--panel); background: var(--ellipse); box-shadow: 0 0 0 3px color-mix(in srgb, var(--ellipse) 30%, transparent); }
.kept { border-color: var(--kept-tint); border-radius: 1px; background: var(--kept-tint); rotate: 45deg; scale: 0.9; }

/* A kept design's name may be some way from its dot, so a line joins them. */
.chart:has(.kept) { min-height: 20rem; }
.chart svg { position: absolute; width: 100%; height: 100%; overflow: visible; }
.chart path { stroke: var(--kept-tint); opacity: 0.45; vector-effect: non-scaling-stroke; }
.kept-name { padding-inline: 0.15rem; border-radius: 0.2rem; translate: 0 -50%; color: var(--kept-tint); font-weight: 600; line-height: 1.2; background: var(--panel); overflow: hidden; }

/* These labels would otherwise collide with what's beside them. */
.dot-gall_peters span { margin-top: -0.35rem; }
.dot-mollweide span { margin-top: 0.3rem; }
.dot-mercator span { margin-top: -0.2rem; }

.chart-key { display: flex; flex-wrap: wrap; align-items: center; justify-content: center; gap: 0.2rem 1rem; margin: 0; padding: 0.35rem 0.7rem; border-radius: 0.5rem; background: var(--paper); font-size: 0.78rem; }
.chart-key span { display: flex; align-items: center; gap: 0.45rem; }
