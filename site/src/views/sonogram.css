.sonogram { display: block; width: 100%; overflow: visible; }
.sung { transition: d 700ms ease-in-out; }
.octaves { stroke: var(--chalk-line); }
