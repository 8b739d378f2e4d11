.standings { display: grid; grid-template-columns: minmax(0, 1.1fr) minmax(0, 1.2fr) minmax(0, 0.8fr); gap: 1.25rem 2rem; }
.standings { --background: var(--panel); --row-background: var(--panel); }
.standings > div { display: flex; flex-direction: column; gap: 0.6rem; }

@media (width < 70rem) {
  .standings { grid-template-columns: repeat(2, minmax(0, 1fr)); }
  .standings > :last-child { grid-column: 1 / -1; }
}
@media (width < 48rem) { .standings { grid-template-columns: minmax(0, 1fr); } }

/* The table grows with the kept designs, and its neighbors needn't grow as far. */
.standings :global(:is(figure, .challenges)) { max-height: 28rem; }
