svg { display: block; width: 100%; max-width: 460px; overflow: visible; }
text { fill: var(--soft-ink); font-size: 11px; text-anchor: middle; }
circle { fill: currentColor; opacity: 0.85; }

.level { text-anchor: end; }
.grid { stroke: var(--rule); }
.mean { fill: none; stroke: var(--ink); stroke-width: 1.8; stroke-linejoin: round; }

.legend { display: flex; gap: 14px; color: var(--soft-ink); font-size: 0.78rem; }
.legend i { font-style: normal; }

.fed-husks { color: #a53b16; }
.fed-millet { color: #d9a441; }
.fed-grubs { color: #2f7f73; }
