svg { flex: none; width: var(--silhouette-width, 2.1rem); height: auto; }
path { fill: var(--sea); stroke: currentColor; stroke-width: var(--silhouette-line, 34); stroke-linejoin: round; }
