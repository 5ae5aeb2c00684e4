/* A trail is placed from the masthead, so 100% is the masthead's height, and it has the rest of the
   window at most. The masthead is 10px lower while the page is at its top. */
.trail {
  position: absolute;
  left: 50%;
  width: max-content;
  max-width: min(1240px, 100vw - 16px);
  max-height: calc(100dvh - 100% - 14px);
  border: 1px solid #f6cf7299;
  background: #142322;
  box-shadow: 0 16px 28px #0008;
  translate: -50%;
}

.at-top { top: calc(100% + 4px); }
.at-bottom { bottom: calc(100% - 100dvh + 10px); }

.clearance { height: 286px; }

/* Where the trail doesn't fit, its tiles give way, and scroll by themselves. */
.trail > :global(.sideways) { grid-template-rows: minmax(0, 1fr); min-height: 0; }

.relay { display: flex; gap: 16px; scroll-behavior: smooth; }
.tile { position: relative; flex: 0 0 98px; padding: 6px 4px; text-align: center; }
.tile.playing { background: #40645f; }

.tile + .tile::before {
  content: "‹";
  position: absolute;
  top: 45%;
  right: 100%;
  width: 16px;
  color: var(--soft-chalk);
}

/* In a short window the buttons are at the very top, and the drawings shrink. */
@media (max-height: 30em) {
  .slate.trail { gap: 4px; padding: 6px 8px; overflow: hidden; }
  .trail > header { flex-wrap: nowrap; align-items: start; }
  .trail h2 { font-size: 1.1rem; }
  .trail header p { font-size: 0.75rem; line-height: 1.2; }
  .trail .row { flex: none; }
  .relay .tile { gap: 0; padding-block: 2px; }
  .tile > :global(svg) { min-height: 1.5rem; }
}

/* If it's narrow too, they get a row to themselves, and the rest scrolls under that. */
@media (max-height: 30em) and (max-width: 30em) {
  .slate.trail { overflow-y: auto; }
  .trail > header { display: contents; }
  .trail .row { position: sticky; z-index: 1; top: 0; order: -1; background: #142322; box-shadow: 0 -6px #142322; }
  .trail .row > button { padding-inline: 8px; }
  .trail .row > :not(.icon) > :global(svg) { display: none; }
  .trail > :global(.sideways) { min-height: 6rem; }
}
