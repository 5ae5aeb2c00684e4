@import "stet/look";

@palette { color: #b8481f; gray: warm }

/* What several views share is here. Each view's own styles are beside it, in src/views. */
:root {
  --font-heading: "Iowan Old Style", "Palatino Linotype", Palatino, Georgia, "Liberation Serif", serif;
  --radius: 10px;
  --paper: #f7f0e1;
  --leaf: #fffaf0;
  --rule: #e4d8bf;
  --ink: #2e2a22;
  --soft-ink: #6b6150;
  --slate: #1d302f;
  --chalk: #f3eedd;
  --soft-chalk: #a9bdb5;
  --chalk-line: #ffffff1f;
  color-scheme: light;
}

html, body { background: var(--paper); }

main {
  display: grid;
  grid-template-columns: minmax(0, 1fr);
  gap: 12px;
  /* The aviary keeps its proportions, so a short window gets a narrower page. */
  max-width: clamp(1190px, 414px + (100vh - 380px) / 0.47, 1440px);
  margin: 0 auto;
  padding: 10px 24px 32px;
  background: none;
  color: var(--ink);
}

h1, h2, h3, p { margin: 0; }
h1, h2 { font-family: var(--font-heading); font-weight: 600; letter-spacing: 0; }
h1 { font-size: 1.7rem; }
h2 { font-size: 1.35rem; line-height: 1.15; }

h3 {
  color: var(--soft-ink);
  font: 600 0.72rem var(--font-sans);
  letter-spacing: 0.08em;
  text-transform: uppercase;
}

.masthead, .slate > header, .panel > header {
  display: flex;
  flex-wrap: wrap;
  align-items: center;
  justify-content: space-between;
  gap: 6px 12px;
  --gap: 6px;
}

.masthead > p { margin-right: auto; color: var(--soft-ink); font: italic 1rem var(--font-heading); }

.stage, .history {
  display: grid;
  grid-template-columns: minmax(0, 1fr) 350px;
  gap: 12px 16px;
}

/* A trail starts to play as it opens, so Mute stays in the window, and the trail hangs below it. */
.top:has(.trail) { position: sticky; z-index: 2; top: 0; }
.top:has(.trail) .masthead { position: relative; z-index: 1; background: var(--paper); }

.stage { grid-template-rows: auto 1fr; }
.stage > .slate { min-height: 284px; }
.stage > .panel { grid-area: 1 / 2 / 3; }

.panel, .slate {
  display: flex;
  flex-direction: column;
  gap: 10px;
  min-width: 0;
  padding: 14px 16px;
  border-radius: 16px;
  outline: none;
}

.panel { border: 1px solid var(--rule); background: var(--leaf); }
.panel button[aria-pressed="true"] { background: var(--slate); color: var(--chalk); }

/* The main button stays in reach in a short window. */
.panel > footer {
  position: sticky;
  bottom: 0;
  display: grid;
  gap: 8px;
  margin: auto 0 -8px;
  padding: 8px 0;
  background: var(--leaf);
}

.panel > footer .primary { min-height: 44px; font-size: 1rem; }

/* Songs are drawn in colored chalk, on a school slate. */
.slate { margin: 0; border: 0; background: var(--slate); color: var(--chalk); --ring: var(--chalk); }
.slate header p { color: var(--soft-chalk); font-size: 0.85rem; }
.slate button.small { border-color: #ffffff38; background: #ffffff0f; color: var(--chalk); }
.slate button.small:hover:enabled { background: #ffffff26; }
.slate button.small.play { background: #f6cf72; color: var(--ink); }
.slate button.small.play:hover:enabled { background: #ffe19a; }

/* A toast in its usual corner would cover the buttons that raise a brood. */
.toasts { --toasts-inset: 0 auto auto max(8px, 50vw - 260px); }

/* While a trail is open, toasts begin below its buttons, which are below Mute. */
@supports (top: anchor(bottom)) {
  .trail header .row { anchor-name: --trail-buttons; }

  main:has(.trail) .toasts {
    position-anchor: --trail-buttons;
    --toasts-inset: anchor(bottom) auto auto max(8px, 50vw - 260px);
  }
}

/* This stays in the window wherever the page is scrolled to, moves nothing, and takes no press. */
.unsaved {
  position: fixed;
  z-index: 3;
  inset: auto 8px 0;
  display: grid;
  justify-items: start;
  pointer-events: none;
}

.unsaved p {
  padding: 3px 10px;
  border-radius: 8px 8px 0 0;
  background: #9c2f14;
  color: #fff;
  font-size: 0.8rem;
  font-weight: 600;
  overflow-wrap: anywhere;
}

/* A question may name a school, whose name needn't have a space in it. */
dialog.confirm { overflow-wrap: anywhere; }

.stroke {
  fill: none;
  stroke: currentColor;
  stroke-width: 4.5;
  stroke-linecap: round;
  stroke-linejoin: round;
}

.stroke.faint { opacity: 0.28; }
.stroke.sounding { stroke: #fff; filter: drop-shadow(0 0 5px currentColor); }

.tile {
  display: flex;
  flex-direction: column;
  align-items: stretch;
  justify-content: start;
  gap: 2px;
  padding: 8px 10px;
  border-radius: 10px;
  background: #27403e;
}

button.tile:hover:enabled { background: #335350; }
button.tile:disabled { opacity: 1; }
.tile b { font: 600 1rem var(--font-heading); }
.tile small { color: var(--soft-chalk); font-size: 0.75rem; line-height: 1.25; }

@media (max-width: 980px) {
  main { padding-inline: 10px; }
  h1 { font-size: 1.35rem; }
  .stage, .history { grid-template-columns: minmax(0, 1fr); }
  .stage > .panel { grid-area: auto; }
  .panel, .slate { padding: 12px; }
  .panel > footer { position: static; }
  .masthead > p { order: 1; width: 100%; }

  /* Toasts begin below the masthead's second row, which is as low in the window as Mute ever is. */
  .toasts { --toasts-inset: 4.75rem auto auto max(8px, 50vw - 260px); }
}

/* In a small window, the masthead keeps to two rows, so that a trail has room below it. */
@media (max-height: 30em) and (max-width: 30em) {
  h1 { font-size: min(1.35rem, 7vw); }
  .masthead > .row { flex-wrap: nowrap; }
  .masthead > .row > button { padding-inline: 6px; }
}

@media (prefers-reduced-motion: reduce) {
  * { animation: none !important; transition: none !important; }
}
