.stages { display: flex; gap: 2px; margin: 0; padding: 0; list-style: none; }

.stages li {
  margin: 0;
  padding: 3px 11px;
  border-radius: 20px;
  color: var(--soft-chalk);
  font: 600 1.02rem var(--font-heading);
  transition: background 300ms;
}

.stages [aria-current="step"] { background: #f6cf72; color: var(--ink); }

.desks {
  display: grid;
  flex: 1;
  grid-template-columns: repeat(auto-fit, minmax(140px, 1fr));
  gap: 6px;
}

.desk :global(svg) { max-height: 130px; }
