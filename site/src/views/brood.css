h2 { outline: none; }
.hint { display: grid; color: var(--soft-ink); font-size: 0.85rem; line-height: 1.4; }
.hint p { grid-area: 1 / 1; }
.unseen { visibility: hidden; }

fieldset { display: flex; flex-direction: row; align-items: center; gap: 3px; margin: 0; padding: 0; border: 0; }
.size { gap: 8px; font-size: 0.85rem; }

ul { display: grid; gap: 6px; margin: 0; padding: 0; list-style: none; }

.pupil {
  display: grid;
  grid-template-columns: 1fr auto;
  gap: 3px 6px;
  padding: 7px 10px;
  border: 1px solid var(--rule);
  border-radius: 12px;
}

.pupil.selected { border-color: #d9a441; background: #fdf0cf; }
.who { display: grid; gap: 0; justify-content: start; justify-items: start; line-height: 1.15; }
.who b { font: 600 1.1rem var(--font-heading); }
.who small { color: var(--soft-ink); font-size: 0.72rem; }
.hears { grid-column: 1 / -1; font-size: 0.8rem; }
.alone { color: #a53b16; font-style: italic; }
