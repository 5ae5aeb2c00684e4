.stages { display: flex; gap: 2px; margin: 0; padding: 0; list-style: none; }

.stages li {
  margin: 0;
  padding: 3px 11px;
  border-radius: 20px;
  color: var(--soft-chalk);
  font: 600 1.02rem var(--font-heading);
  transition: background 300ms;
}

.stages [aria-current="step"] { background: #f6cf72; color: var(--ink); }

.picked { min-height: 26px; margin-left: auto; }
.picked b { font: 600 1rem var(--font-heading); }

.desks {
  display: grid;
  flex: 1;
  grid-template-columns: repeat(auto-fit, minmax(140px, 1fr));
  gap: 6px;
}

.desk :global(svg) { max-height: 130px; }

/* The bird gets a row of its own, so that Skip doesn't move when another is selected. */
@media (max-width: 1180px) {
  .picked { order: 1; width: 100%; }
}
