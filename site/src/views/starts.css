.starts { display: flex; align-items: center; gap: 0.4rem; overflow-x: auto; padding: 3px; margin: -3px; }
.eyebrow { flex: none; margin-inline-end: 0.4rem; }
button { flex: none; gap: 0.5rem; border-radius: 2rem; background: var(--panel); font-weight: 500; }
button[aria-pressed="true"] { background: var(--ink); border-color: var(--ink); color: var(--panel); }

@media (width >= 44rem) { .starts { flex-wrap: wrap; } }
@media (44rem <= width < 70rem) { .eyebrow { display: none; } }
