header button svg { width: 26px; height: 18px; }
header button .stroke { stroke-width: 2.2; }

.silence { display: grid; place-items: center; min-height: 222px; color: var(--soft-chalk); }

.notes { display: grid; grid-template-columns: repeat(8, minmax(0, 1fr)); gap: 6px; }

.notes > :global(li) {
  position: relative;
  display: block;
  padding: 0;
  border: 0;
  border-radius: 10px;
  background: #27403e;
}

.notes > :global(li > button) { position: absolute; top: 0; color: var(--soft-chalk); }

.remove {
  position: absolute;
  top: 0;
  right: 0;
  display: grid;
  place-items: center;
  width: 28px;
  height: 26px;
  min-height: 0;
  color: var(--soft-chalk);
}

.remove:hover { color: var(--chalk); }

.note { display: grid; padding: 26px 8px 6px; text-align: center; }
.note.sounding { border-radius: 10px; background: #ffffff1c; }
.note p { color: var(--soft-chalk); font-size: 0.72rem; white-space: nowrap; }
.note b { color: var(--chalk); }
.note > input { width: 100%; min-width: 0; height: 20px; min-height: 0; accent-color: #7f9c93; }

.lane {
  position: relative;
  height: 150px;
  border-radius: 4px;
  background: repeating-linear-gradient(var(--chalk-line) 0 1px, transparent 1px 49.6px);
}

.lane:has(:focus-visible) { outline: 2px solid var(--chalk); }
.lane:hover .stroke { stroke-width: 6; }
.lane svg, .lane input { position: absolute; inset: 0; width: 100%; height: 100%; overflow: visible; }

.lane input {
  margin: 0;
  border-radius: 0;
  writing-mode: vertical-lr;
  direction: rtl;
  opacity: 0;
  cursor: ns-resize;
}

@media (max-width: 700px) {
  .notes { grid-template-columns: repeat(4, minmax(0, 1fr)); }
}
