text { fill: var(--ink); stroke: var(--panel); stroke-width: 0.25em; stroke-opacity: 0.8; stroke-linejoin: round; paint-order: stroke; text-anchor: middle; dominant-baseline: middle; }
.close { font-size: 13px; }
.sparse { display: none; font-size: 27px; }

@media (width < 44rem) {
  .close { display: none; }
  .sparse { display: inline; }
}
