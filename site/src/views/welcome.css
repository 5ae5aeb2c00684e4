.welcome { gap: 22px; padding: 22px; }
h2 { font-size: 1.9rem; }
p, li { font-size: 0.98rem; line-height: 1.5; }

ol { display: grid; gap: 14px; margin: 0; padding: 0; list-style: none; counter-reset: step; }
li { position: relative; padding-left: 38px; counter-increment: step; }

li::before {
  content: counter(step);
  position: absolute;
  left: 0;
  width: 26px;
  border-radius: 50%;
  background: #f3dcb8;
  font: 600 1rem / 26px var(--font-heading);
  text-align: center;
}

.presets { display: grid; grid-template-columns: 1fr 1fr; gap: 6px; }
.presets h3 { grid-column: 1 / -1; }
