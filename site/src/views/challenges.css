.challenges { display: grid; grid-template-columns: repeat(auto-fit, minmax(min(14rem, 100%), 1fr)); flex: 1; gap: 0.5rem; margin: 0; padding: 0; list-style: none; }
li { display: flex; align-items: center; gap: 0.7rem; margin: 0; padding: 0.6rem 0.8rem; border-radius: 0.5rem; background: var(--paper); transition: background 200ms; }
li :global(svg) { flex: none; width: 1.4rem; height: 1.4rem; color: var(--muted-foreground); }
li p { margin: 0; color: var(--muted-foreground); font-size: 0.85rem; }
.met { background: color-mix(in srgb, var(--good) 15%, var(--panel)); }
.met :global(svg), .met strong { color: var(--good); }
