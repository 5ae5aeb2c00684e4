.bird-card:focus-visible { outline: 2px solid var(--chalk); outline-offset: -6px; }
.story { margin-top: -6px; color: var(--soft-chalk); font-size: 0.85rem; }

.tending { display: contents; }

select {
  width: auto;
  height: 26px;
  min-height: 0;
  padding-block: 0;
  border-color: transparent;
  background-color: #2b3d3c;
  color: var(--chalk);
  --muted-foreground: var(--soft-chalk);
  font-size: 0.82rem;
}

.song { display: grid; flex: 1; grid-template-columns: repeat(8, minmax(0, 1fr)); gap: 6px; }
.song .tile { padding: 6px 4px; text-align: center; }

.bird-card > :global(.sideways) { flex: 1; }
.tutors { display: flex; gap: 6px; }
.tutors .tile { flex: 0 0 190px; justify-content: space-between; }
.meter { height: 4px; border-radius: 2px; background: #f6cf72; }

@media (max-width: 700px) {
  .song { grid-template-columns: repeat(4, minmax(0, 1fr)); }
}
