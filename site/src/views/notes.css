footer { display: grid; grid-template-columns: repeat(auto-fit, minmax(min(18rem, 100%), 1fr)); gap: 1rem 2rem; padding: 1.25rem 1rem 0; }
h2 { margin: 0 0 0.3rem; }
p { margin: 0; color: var(--muted-foreground); font-size: 0.85rem; }
