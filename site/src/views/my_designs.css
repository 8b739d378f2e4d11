header { display: flex; align-items: baseline; gap: 0.75rem; }
p { margin: 0.3rem 0 0; font-size: 0.85rem; }
ul { display: grid; grid-template-columns: repeat(auto-fill, minmax(min(18rem, 100%), 1fr)); gap: 0.5rem; margin: 0; padding: 0; list-style: none; }
ul:has(li) { margin-block-start: 0.6rem; }

.entry { position: relative; display: grid; grid-template: 1fr auto / minmax(0, 1fr) 2.6rem auto; align-items: center; gap: 0.3rem 0.5rem; margin: 0; padding: 0.5rem 0.7rem; border: 1px solid transparent; border-radius: 0.5rem; background: var(--paper); }
.entry:hover { border-color: var(--rule); }
.entry:has([aria-pressed="true"]) { border-color: var(--ink); }

/* A press anywhere on the card opens it. */
.open { position: static; display: flex; grid-column: 1 / 3; align-items: center; justify-content: start; gap: 0.6rem; color: var(--ink); text-align: start; --silhouette-width: 3.6rem; --silhouette-line: 20; }
.open::after { content: ""; position: absolute; inset: 0; }
.entry-name { font: 700 1rem/1.2 var(--font-heading); overflow-wrap: anywhere; white-space: pre-wrap; }
.entry-actions { position: relative; display: flex; justify-self: end; }

dl { display: flex; flex-wrap: wrap; grid-area: 2 / 1; gap: 0 0.8rem; margin: 0; line-height: 1.25; }
dt { color: var(--muted-foreground); font-size: 0.7rem; font-weight: 400; }
dd { margin: 0; font-size: 0.9rem; font-weight: 600; font-variant-numeric: tabular-nums; }
.entry :global(.earned) { grid-area: 2 / 2 / 3 / 4; justify-self: end; }
