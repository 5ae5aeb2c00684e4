.sideways { position: relative; display: grid; grid-template-columns: minmax(0, 1fr); }
.sideways > :first-child { overflow-x: auto; }

.more { position: absolute; inset-block: 0; display: grid; align-items: center; pointer-events: none; }
.left { left: 0; }
.right { right: 0; }

/* A sign stays in the window while a tall box goes by. */
.more span {
  position: sticky;
  inset-block: 80px;
  display: grid;
  justify-items: center;
  padding: 5px 3px 3px;
  background: var(--chalk);
  box-shadow: 0 1px 5px #0007;
  color: var(--ink);
  font-size: 0.7rem;
  font-weight: 600;
}

.left span { border-radius: 0 8px 8px 0; }
.right span { border-radius: 8px 0 0 8px; }
