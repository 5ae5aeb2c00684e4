.scene { border-radius: 16px; }
.rehearsal { border-radius: 16px; }
svg { display: block; width: 100%; user-select: none; -webkit-user-select: none; }

/* On a phone the aviary scrolls sideways, so that the birds stay large enough to pick up. */
.scene svg { min-width: 640px; }

.name, .snore {
  fill: var(--ink);
  stroke: #fbf4dfcc;
  stroke-width: 4;
  stroke-linejoin: round;
  paint-order: stroke;
  font: 600 15px var(--font-heading);
  text-anchor: middle;
}

.resident { outline: none; cursor: grab; transition: translate 500ms ease-in-out; animation: hatch 700ms; }
.figure.hushed { opacity: 0.5; }
.figure.left { scale: -1 1; }
.resident.held { cursor: grabbing; transition: none; }
.halo { fill: transparent; }
.resident:hover .halo { fill: #ffffff59; }
.resident.selected .halo { fill: #fffdf2b3; stroke: #d9a441; stroke-width: 2; }
.resident:focus-visible .halo { stroke: var(--ink); stroke-width: 3; }

.vacancy { cursor: pointer; }
.mark { fill: #ffffff66; stroke: #74523a99; stroke-dasharray: 3 3; transition: scale 150ms; }
.vacancy:hover .mark, .target .mark { fill: #f6cf72; scale: 1.8; }

.voice { color: #a53b16; pointer-events: none; }
.voice .stroke { stroke-width: 3; animation: float 400ms ease-out forwards; }

.voice circle {
  fill: none;
  stroke: #fff;
  stroke-width: 3;
  opacity: 0;
  transform-origin: 0 -32px;
  animation: ripple 400ms ease-out;
}

@keyframes hatch { from, 40% { scale: 0; } 80% { scale: 1.15; } }
@keyframes float { to { translate: 0 -14px; } }
@keyframes ripple { from { opacity: 0.9; scale: 0.45; } }
