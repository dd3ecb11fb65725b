.sheep-card { display: grid; align-content: space-between; gap: 8px; min-height: 226px }
.sheep-card > h2 { font-size: 1.1rem }
.key { display: grid; grid-template-columns: 48px 1fr; gap: 12px; align-items: center; line-height: 1.3 }
.about { display: grid; grid-template-columns: 68px minmax(0, 1fr); gap: 12px; align-items: start }
h2 small { font: 0.85rem var(--font-sans) }
.about p { margin: 0; font-size: 0.9rem; line-height: 1.3 }

.choices { display: grid; grid-template-columns: 9.6em minmax(0, 1fr); gap: 5px 10px; align-items: center; line-height: 1.15 }
