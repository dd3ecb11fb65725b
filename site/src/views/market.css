.market { padding-bottom: 6px }
header { display: flex; align-items: baseline; justify-content: space-between; gap: 8px; margin-bottom: 6px }
.fair { margin: 0 0 6px; color: var(--lamp); font-weight: 700 }
ul { margin: 0; padding: 0; list-style: none }

li {
  display: grid;
  grid-template-columns: 40px minmax(0, 1fr) auto;
  align-items: center;
  gap: 10px;
  margin: 0;
  padding: 7px 0;
  border-top: 1px solid var(--edge);
}

li div { display: grid; line-height: 1.3 }
.about { color: var(--muted-foreground) }
.offer { display: flex; align-items: center; gap: 6px }
.usual { color: var(--muted-foreground); font-size: 0.9rem; font-variant-numeric: tabular-nums }
button { min-width: 5.6em }

/* Side by side, the two prices would leave no room for a word as long as "superstitious". */
@media (width < 400px) {
  .offer { flex-direction: column; align-items: end; gap: 0 }
  .usual { padding-right: 12px }
}
