.help { width: min(40rem, 100% - 1rem) }
h2 { outline: none; font-size: 1.5rem; margin-bottom: 12px }
ul { display: grid; gap: 8px; margin: 12px 0 16px; padding-left: 1.2em }
li { margin: 0 }
b { color: var(--lamp) }
