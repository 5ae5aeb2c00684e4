/* On a phone, a long name gives way to the buttons beside it. */
.opener { max-width: min(22rem, 100vw - 14.25rem); }
.opener span { overflow: hidden; text-overflow: ellipsis; }

:global(dialog.shelf) { width: 36rem; background: var(--leaf); }
header { display: flex; align-items: baseline; justify-content: space-between; }
small { color: var(--soft-ink); font-size: 0.8rem; }
small.danger { color: #9c2f14; font-weight: 600; }

ul { display: grid; gap: 6px; margin: 0; padding: 0; outline: none; list-style: none; }

li {
  display: flex;
  flex-wrap: wrap;
  align-items: center;
  justify-content: space-between;
  gap: 6px 12px;
  margin: 0;
  padding: 8px 12px;
  border: 1px solid var(--rule);
  border-radius: 12px;
  --gap: 6px;
}

li[aria-current="true"] { border-color: #d9a441; background: #fdf0cf; }
.about { display: grid; flex: 1 1 12rem; overflow-wrap: anywhere; }
.about b { font: 600 1.1rem var(--font-heading); }

form { display: grid; flex: 1; grid-template-columns: minmax(0, 1fr) auto auto; align-items: center; gap: 6px; }
form p { grid-column: 1 / -1; font-size: 0.85rem; }
