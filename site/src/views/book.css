.book { display: grid; grid-template-columns: minmax(0, 1fr); gap: 10px; grid-column: 1 / -1 }
h2 small { font: 0.9rem var(--font-sans) }
.dealings { display: flex; flex-wrap: wrap; align-items: center; gap: 8px 10px }
.dealings b { margin-right: auto; font-weight: normal }
.rows { max-height: 26rem }
.book :global(tr) { --row-background: var(--panel) }
.book :global(tr:has(:checked)) { --row-background: var(--selected) }
.book :global(:is(th, td):is(:first-child, :last-child)) { padding-inline: 10px }
