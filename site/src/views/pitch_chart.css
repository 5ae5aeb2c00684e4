svg { display: block; width: 100%; max-width: 460px; overflow: visible; }
text { fill: var(--soft-ink); font-size: 11px; text-anchor: middle; }
circle { fill: currentColor; opacity: 0.85; }

.level { text-anchor: end; }
.grid { stroke: var(--rule); }
.mean { fill: none; stroke: var(--ink); stroke-width: 1.8; stroke-linejoin: round; }

.legend { display: flex; gap: 14px; color: var(--soft-ink); font-size: 0.78rem; }
.legend i { font-style: normal; }

.fed-husks { color: #a53b16; }
.fed-millet { color: #d9a441; }
.fed-grubs { color: #2f7f73; }

.series { color: var(--ink); }
.series :is(polyline, rect) { fill: none; stroke: currentColor; stroke-width: 1.5; stroke-linejoin: round; }

/* The dashes are the wider, so both lines show where they run together. */
.series.dashed { color: #c4501f; }
.series.dashed polyline { stroke-width: 3; stroke-dasharray: 5 4; }
.shared { stroke: #2f7f73; stroke-width: 2; stroke-dasharray: 0 4; stroke-linecap: round; }

.keys { flex-wrap: wrap; gap: 2px 14px; margin: 0; padding: 0; list-style: none; }
.keys li { display: flex; align-items: center; gap: 6px; margin: 0; overflow-wrap: anywhere; }
.keys svg { flex: none; width: 44px; }
