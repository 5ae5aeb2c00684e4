.figures { display: flex; justify-content: space-between; margin: auto 0 0; text-align: center; }
.figures div { display: flex; flex: 1; flex-direction: column-reverse; }
dd { margin: 0; font: 600 1.5rem / 1.2 var(--font-heading); }
dt { color: var(--soft-ink); font-size: 0.74rem; font-weight: 400; }

.almanac h3 { margin-top: 8px; }

button.dialect {
  display: grid;
  grid-template-columns: 150px 1fr;
  align-items: center;
  gap: 12px;
  color: var(--chalk);
  font-size: 0.8rem;
}
