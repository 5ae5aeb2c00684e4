h2 { min-width: 0; outline: none; overflow-wrap: anywhere; scroll-margin-top: 120px; }
.side h3 { color: var(--ink); font: 600 1.1rem var(--font-heading); letter-spacing: 0; text-transform: none; }
select { width: auto; height: 28px; min-height: 0; padding-block: 0; font-size: 0.85rem; }

.sides { display: grid; grid-template-columns: 380px repeat(2, minmax(0, 1fr)); gap: 8px 24px; }
.chart { display: grid; grid-row: span 3; align-content: start; gap: 8px; }

/* The two sides' rows line up, however their names wrap. */
.side { display: grid; grid-row: span 3; grid-template-rows: subgrid; overflow-wrap: anywhere; }

.songs { display: grid; grid-template-columns: repeat(auto-fill, minmax(130px, 1fr)); align-content: start; gap: 6px; }
button.tile { gap: 6px; color: var(--chalk); }
button.tile.playing:enabled { background: #40645f; box-shadow: inset 0 0 0 2px #f6cf72; }

@media (max-width: 980px) {
  .sides { grid-template-columns: repeat(2, minmax(0, 1fr)); }
  .chart { grid-area: auto / 1 / auto / -1; }
}

@media (max-width: 700px) {
  .sides { column-gap: 10px; }
  .side :global(.figures) { flex-direction: column; gap: 4px; text-align: start; }
}
