.street {
  position: absolute;
  inset: 0 0 auto;
  height: calc(100% * 170 / 600);
  display: grid;
  grid-template-columns: repeat(7, minmax(0, 1fr));
}

.plot {
  position: relative;
  display: flex;
  flex-direction: column;
  justify-content: end;
  align-items: stretch;
  height: 100%;
  padding: 0;
  border-radius: 0;
  outline-offset: -3px;
  background: none;
}

button.plot:hover { background: rgb(255 255 255 / 0.06) }
button.plot[aria-pressed="true"] { background: linear-gradient(transparent, rgb(255 255 255 / 0.16)) }

.sign {
  display: grid;
  align-content: center;
  height: 28%;
  border-bottom: 3px solid transparent;
  font-size: 1.5cqw;
  line-height: 1.2;
  text-align: center;
  white-space: nowrap;
}

.sign b { font-size: 1.15em; font-variant-numeric: tabular-nums }
[aria-pressed="true"] .sign { border-color: var(--lamp) }
.sleeps b { color: var(--willing) }
.sleeps b::before { content: "✓ " }
.wakes b { color: var(--balking) }
.stranger { color: #8886b3 }
.stranger b { font-size: 1em; font-weight: normal }
.short { display: none }

@container (width < 620px) {
  .sign { font-size: 2.3cqw; border-width: 2px }
  .sleeps b::before { content: none }

  /* The sign has no room for a name, so a short one goes in the sky. */
  .short {
    display: block;
    position: absolute;
    inset: 1px 0 auto;
    font-size: min(3cqw, 12px);
    text-shadow: 0 0 2px var(--night), 0 0 3px var(--night), 0 0 4px var(--night);
  }

  .who { position: absolute; clip-path: inset(50%); width: 1px; overflow: hidden }
}
