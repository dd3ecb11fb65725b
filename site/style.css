@import "stet/look";

@palette { color: #f2b84b }

:root {
  --font-size: 15px;
  --font-heading: "Iowan Old Style", Palatino, Georgia, serif;
  --radius: 10px;
  --night: #0e0d22;
  --panel: #1a1936;
  --edge: #302e58;
  --lamp: #ffd678;
  --willing: #7fe0b0;
  --balking: #ff9db0;

  /* What the bottom bar hides, on a screen that has one. */
  --bar-room: 0px;
}

html, body { background: var(--night) }
html { scroll-padding: 4px 0 calc(var(--bar-room) + 4px) }

/* The look's grays, tinted to suit a night sky. */
.game {
  --background: var(--night);
  --card: var(--panel);
  --popover: var(--panel);
  --border: var(--edge);
  --muted: #24224a;
  --accent: #2b2957;
  --selected: #35316b;
  --secondary: #2b2957;
  --muted-foreground: #b0aed3;
}

.game { max-width: 1320px; margin: auto; padding: 0 20px 40px }

.board { display: grid; grid-template-columns: minmax(0, 1fr) 380px; gap: 16px; align-items: start }

.theatre { overflow: hidden; border: 1px solid var(--edge); border-radius: 14px; background: var(--panel) }

/* On a short screen the picture shrinks, so that all of it can be seen at once. */
.stage {
  position: relative;
  container-type: inline-size;
  max-width: calc((100svh - var(--bar-room) - 8px) * 960 / 600);
  margin-inline: auto;
}

.stage canvas { display: block; width: 100%; aspect-ratio: 960 / 600; touch-action: manipulation }

.stage .over-sheep { cursor: grab }

.panel { padding: 14px 16px; border: 1px solid var(--edge); border-radius: 14px; background: var(--panel) }
h2 { margin: 0; font: 700 1.25rem / 1.3 var(--font-heading) }

aside { display: grid; gap: 12px }

.price { color: var(--lamp); font-weight: 700; font-variant-numeric: tabular-nums }
.price::before {
  content: "";
  display: inline-block;
  width: 0.75em;
  height: 0.75em;
  margin: 0 0.25em 0 0.15em;
  border-radius: 50%;
  background: radial-gradient(#ffd678 35%, #d99a2b 45%, #ffd678 70%);
}
.effect { color: var(--muted-foreground) }
.effect.better { color: var(--willing); font-weight: 700 }
.effect.worse { color: var(--balking); font-weight: 700 }
.portrait { width: 100%; aspect-ratio: 1; border-radius: 10px; background: #3f7a62 }

.verdict { padding: 12px 18px 14px }
.verdict h2 { font-size: 1.5rem }
.verdict h2.sleeps { color: var(--willing) }
.verdict p { margin: 2px 0 0 }
.verdict .terms { font-size: 0.9rem }

@media (width < 980px) {
  :root { --bar-room: 4.25rem }
  .game { padding: 0 10px 76px }
  .board { grid-template-columns: minmax(0, 1fr) }
  .toasts { --toasts-inset: auto 1rem 4.5rem auto }
}

/* A toast keeps to the left, clear of the market's buttons. */
@media (width >= 980px) {
  .toasts { --toasts-inset: auto auto 1rem 1.5rem }
}
