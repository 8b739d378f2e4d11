.export { width: min(56rem, 100% - 1.5rem); max-width: none; }
header { display: flex; flex-wrap: wrap; align-items: center; justify-content: space-between; gap: 0.5rem 1rem; }
h2 { margin: 0; color: var(--ink); font-size: 1.4rem; }
select { width: auto; }
.preview { height: min(26rem, 50dvh); max-height: min(26rem, 50dvh); }

/* The columns share any spare room, which would otherwise all go to the last. */
.preview :global(th) { width: auto; }
