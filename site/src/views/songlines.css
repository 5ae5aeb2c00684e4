.cloth svg { display: block; width: 100%; min-width: 735px; }
.waiting { padding: 40px 0; color: var(--soft-chalk); text-align: center; }

.generation { fill: var(--soft-chalk); font: italic 15px var(--font-heading); text-anchor: middle; }

.thread { fill: none; stroke-width: 1.4; opacity: 0.6; transition: opacity 200ms; }
.thread.skipping { stroke-dasharray: 2 3; }
.tracing .thread { opacity: 0.12; }
.tracing .thread.traced { stroke-width: 3.5; opacity: 1; }

.singer, .knot, .branch { outline: none; cursor: pointer; }

.branch rect { fill: #ffffff0f; stroke: #ffffff38; }
.branch text { fill: var(--chalk); font-size: 12.5px; text-anchor: middle; }
.branch:hover rect { fill: #ffffff26; }
.branch:focus-visible rect { stroke: #fff; stroke-width: 3; }
.branch[aria-disabled="true"] { opacity: 0.4; pointer-events: none; }

/* A thread from a grandparent shows faintly through the row that it passes behind. */
.singer rect { fill: #294442d4; stroke-width: 1.5; }
.singer text { fill: var(--chalk); font: 600 12.5px var(--font-heading); }
.singer:hover rect { stroke: var(--soft-chalk); }
.singer.selected rect { stroke: #f6cf72; }
.singer:focus-visible rect { stroke: #fff; stroke-width: 3; }

.knot rect { fill: transparent; }
.knot:hover rect, .knot.traced rect { fill: #ffffff24; }
.knot:focus-visible rect { stroke: #fff; stroke-width: 2; }
.knot .stroke { stroke-width: 2.4; }
.tracing .knot:not(.traced) { opacity: 0.45; }
.star { fill: currentColor; font-size: 10px; text-anchor: middle; }
