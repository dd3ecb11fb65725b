.book { display: grid; grid-template-columns: minmax(0, 1fr); gap: 10px; grid-column: 1 / -1 }
h2 small { font: 0.9rem var(--font-sans) }
.dealings { display: flex; flex-wrap: wrap; align-items: center; gap: 8px 10px }
.dealings b { margin-right: auto; font-weight: normal }
.rows { max-height: 26rem }
.book :global(tr) { --row-background: var(--panel) }
.book :global(tr:has(:checked)) { --row-background: var(--selected) }
.book :global(:is(th, td):is(:first-child, :last-child)) { padding-inline: 10px }

/* On a phone the table is packed, so that "Tonight" is in view. */
@media (width < 540px) {
  .rows { margin-inline: -16px; padding-inline: 0 }
  .book :global(table) { min-width: 0 }
  .book :global(th) { width: 86px }
  .book :global(th:first-child) { width: 36px }
  .book :global(th:not(:first-child)) { padding-inline: 4px }
  .book :global(td:not(:first-child)) { padding: 0 4px; font-size: 0.9rem; line-height: 1.1; white-space: normal }
}
