.figures { display: flex; justify-content: space-between; margin: auto 0 0; text-align: center; }
.figures div { display: flex; flex: 1; flex-direction: column-reverse; }
dd { margin: 0; font: 600 1.5rem / 1.2 var(--font-heading); }
dt { color: var(--soft-ink); font-size: 0.74rem; font-weight: 400; }

.almanac { align-self: start; }
.almanac h3 { margin-top: 8px; }

button.dialect {
  display: grid;
  grid-template-columns: 150px 1fr;
  align-items: center;
  gap: 12px;
  color: var(--chalk);
  font-size: 0.8rem;
}

.sightings { display: grid; gap: 10px; margin: 0; padding: 0; list-style: none; }
.sightings li { display: grid; grid-template-columns: 32px 1fr; column-gap: 10px; margin: 0; }
.sightings b { font: 600 1rem var(--font-heading); }
.sightings small { color: var(--soft-ink); font-size: 0.8rem; line-height: 1.35; }

.sightings span {
  display: grid;
  grid-row: span 2;
  place-items: center;
  height: 32px;
  border: 1px dashed #b9aa8a;
  border-radius: 50%;
  color: #9c8d6e;
}

.seen span { border: 0; background: #2f7f73; color: #fff; }
