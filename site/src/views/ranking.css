.kept-row { display: flex; align-items: center; gap: 0.45rem; color: var(--kept-tint); font-weight: 600; overflow-wrap: anywhere; white-space: pre-wrap; }
.ranking :global(tr):has(.own-row) { --row-background: color-mix(in srgb, var(--ellipse) 12%, var(--panel)); font-weight: 700; }
