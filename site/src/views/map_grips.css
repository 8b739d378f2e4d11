path { fill: none; stroke: var(--spacing-tint); }
.ruler { stroke-width: 1.5; }
.leader { stroke-dasharray: 1 4; stroke-linecap: round; }
text { fill: var(--spacing-tint); font-size: 12px; }

@media (width < 44rem) { text { display: none; } }
