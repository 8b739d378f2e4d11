.ellipse, .round { --shade: var(--ellipse-fill, rgb(255 150 115 / 0.34)); }
.ellipse { fill: var(--shade); stroke: var(--ellipse); stroke-width: 1; vector-effect: non-scaling-stroke; }

.shade { fill: var(--shade, none); fill-rule: evenodd; }
.area-tiny { --shade: rgb(30 70 200 / 0.6); }
.area-small { --shade: rgb(30 70 200 / 0.36); }
.area-smallish { --shade: rgb(30 70 200 / 0.16); }
.area-largish { --shade: rgb(235 90 20 / 0.2); }
.area-large { --shade: rgb(235 90 20 / 0.42); }
.area-huge { --shade: rgb(215 50 20 / 0.66); }

/* The angle layers pile up on the map, and the key shows what one to four of them come to. */
.angle, .angle-1 { --shade: rgb(150 40 170 / 0.18); }
.angle-2 { --shade: rgb(150 40 170 / 0.33); }
.angle-3 { --shade: rgb(150 40 170 / 0.45); }
.angle-4 { --shade: rgb(150 40 170 / 0.55); }

.key { display: flex; flex-wrap: wrap; justify-content: center; gap: 0.1rem 0.8rem; min-height: 1.2rem; margin: 0; color: var(--muted-foreground); font-size: 0.78rem; }
.key span { display: flex; align-items: center; gap: 0.3rem; }
i { flex: none; width: 0.8rem; height: 0.8rem; border: 1px solid var(--rule); border-radius: 2px; background: linear-gradient(var(--shade, transparent) 0 0), var(--sea); }
.round { border-color: var(--ellipse); border-radius: 50%; }
