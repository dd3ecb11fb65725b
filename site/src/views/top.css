.top { display: flex; flex-wrap: wrap; align-items: center; gap: 6px 18px; min-height: 54px; padding: 6px 0 }
h1 { margin: 0; font-size: 1.6rem; color: #fbf6ea }
.news { flex: 1 1 16rem; margin: 0; color: var(--lamp); font-size: 0.9rem; line-height: 1.2 }
.news.calm { color: var(--muted-foreground) }

.figures { display: flex; gap: 16px; margin: 0 }
.figures div { display: flex; align-items: baseline; gap: 6px }
dt { color: var(--muted-foreground) }
dd { margin: 0; font-size: 1.25rem; font-weight: 700; font-variant-numeric: tabular-nums }
.coins { color: var(--lamp) }

.buttons { display: flex; gap: 4px; margin-left: auto }
