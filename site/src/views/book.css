.book { display: grid; grid-template-columns: minmax(0, 1fr); gap: 10px; grid-column: 1 / -1 }
h2 small { font: 0.9rem var(--font-sans) }
.dealings { display: flex; flex-wrap: wrap; align-items: center; gap: 8px 10px }
.dealings b { margin-right: auto; font-weight: normal }
.rows { max-height: 26rem }
