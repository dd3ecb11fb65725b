.market { padding-bottom: 6px }
header { display: flex; align-items: baseline; justify-content: space-between; gap: 8px; margin-bottom: 6px }
ul { margin: 0; padding: 0; list-style: none }

li {
  display: grid;
  grid-template-columns: 40px minmax(0, 1fr) auto;
  align-items: center;
  gap: 10px;
  margin: 0;
  padding: 7px 0;
  border-top: 1px solid var(--edge);
}

li div { display: grid; line-height: 1.3 }
.about { color: var(--muted-foreground) }
button { min-width: 5.6em }
