.report { display: grid; gap: 14px }
header { display: flex; align-items: center; justify-content: space-between; min-height: 30px }
ul { display: grid; gap: 12px; margin: 0; padding: 0; list-style: none }
li { display: grid; grid-template-columns: 1fr auto; gap: 4px; margin: 0; --tone: #a9b4ff }
.state-asleep { --tone: var(--willing) }
.state-awake { --tone: var(--balking) }
.outcome { color: var(--tone); font-variant-numeric: tabular-nums }
.bar, small { grid-column: 1 / -1 }
small { color: var(--muted-foreground) }
.bar { height: 6px; border-radius: 3px; background: var(--edge); overflow: hidden }
.bar div { height: 100%; background: var(--tone) }

.accounts { display: grid; gap: 4px; margin: 0 }
.accounts div { display: flex; justify-content: space-between }
.accounts dd { margin: 0; font-variant-numeric: tabular-nums }
.total { padding-top: 6px; border-top: 1px solid var(--edge); font-weight: 700 }
.total dd { color: var(--lamp) }

.newcomer { margin: 0; padding: 10px 12px; border-radius: var(--radius); background: var(--accent) }

.victory {
  display: grid;
  justify-items: center;
  gap: 8px;
  padding: 18px 16px;
  border: 1px solid var(--lamp);
  border-radius: var(--radius);
  background: radial-gradient(at top, #5a4a8f, #272352);
  text-align: center;
}

.victory h2 { color: var(--lamp); font-size: 1.7rem; scroll-margin: 24px }
.victory p { margin: 0 }
