.map-panel { display: flex; flex-direction: column; justify-content: space-between; gap: 0.3rem; }
header { display: flex; flex-wrap: wrap; align-items: center; justify-content: space-between; gap: 0 1rem; }
h2 { margin: 0; color: var(--ink); font-size: 1.25rem; }
