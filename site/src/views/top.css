.top { display: flex; flex-wrap: wrap; align-items: center; gap: 6px 18px; min-height: 54px; padding: 6px 0 }
h1 { margin: 0; font-size: 1.6rem; color: #fbf6ea }
.notices { flex: 1 1 16rem; display: grid; gap: 2px; font-size: 0.9rem }
.notices p { margin: 0; line-height: 1.2 }
.news { color: var(--lamp); outline: none }
.news.calm { color: var(--muted-foreground) }
.lost { color: var(--balking); font-weight: 700 }
.won { color: var(--willing); font-weight: 700 }

.figures { display: flex; gap: 16px; margin: 0 }
.figures div { display: flex; align-items: baseline; gap: 6px }
dt { color: var(--muted-foreground) }
dd { margin: 0; font-size: 1.25rem; font-weight: 700; font-variant-numeric: tabular-nums }
.purse { margin-right: auto; padding-right: 14px }
.purse dd { color: var(--lamp) }

.buttons { display: flex; align-items: center; gap: 4px; margin-left: auto }

/* On a narrow screen the market is far down the page, so the purse and the buttons stay in view. */
@media (width < 980px) {
  h1 { flex: 1 1 auto; font-size: 1.25rem }
  .top { column-gap: 10px }
  .notices { order: 1; flex-basis: 100% }
  .figures { gap: 10px }
  .top > .figures dd { font-size: 1rem }

  .buttons {
    position: fixed;
    z-index: 5;
    inset: auto 0 0;
    padding: 8px 12px;
    border-top: 1px solid var(--edge);
    background: var(--night);
  }
}

@media (width < 480px) {
  .purse { padding-right: 0; line-height: 1 }
  .purse div { flex-direction: column; gap: 0 }
  .purse dt { font-size: 0.75rem }
}

/* The buttons stay large enough for a finger, so the room for a long purse comes from elsewhere. */
@media (width < 380px) {
  .buttons { gap: 2px; padding-inline: 8px }
  .purse dd { font-size: 1rem }
  .primary :global(svg) { display: none }
}
