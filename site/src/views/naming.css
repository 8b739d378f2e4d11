h2 { margin: 0 0 0.75rem; color: var(--ink); font-size: 1.4rem; overflow-wrap: anywhere; }
form { gap: 0.4rem; }
p { min-height: 1.3rem; margin: 0; font-size: 0.85rem; }
