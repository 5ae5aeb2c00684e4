.earshot { pointer-events: none; }
.ring { fill: #ffffff2b; stroke: #b8481f80; stroke-width: 1.5; stroke-dasharray: 7 6; }

.stream {
  fill: none;
  stroke: #3d5a55;
  stroke-dasharray: 0 11;
  stroke-linecap: round;
  opacity: 0.3;
}

.stream.chosen { stroke: #c9501f; opacity: 0.9; animation: flow 900ms linear 6; }

@keyframes flow { to { stroke-dashoffset: -11; } }
