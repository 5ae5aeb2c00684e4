.legs { stroke: #d9803f; stroke-width: 2; stroke-linecap: round; }
.coat { fill: #858d96; }
.old .coat { fill: #b0aeac; }
.bar { stroke-width: 2.8; stroke-linecap: round; }
.body { transform-origin: 0 -8px; transition: transform 120ms; }
.singing { transform: rotate(-9deg) scale(1.06); }
