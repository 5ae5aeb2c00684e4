.trail {
  left: 50%;
  width: max-content;
  max-width: min(1240px, 100vw - 16px);
  border: 1px solid #f6cf7299;
  background: #142322;
  box-shadow: 0 16px 28px #0008;
  translate: -50%;
}

.at-top { position: absolute; top: calc(100% + 4px); }
.at-bottom { position: fixed; bottom: 8px; }

.relay { display: flex; gap: 16px; scroll-behavior: smooth; }
.tile { position: relative; flex: 0 0 98px; padding: 6px 4px; text-align: center; }
.tile.playing { background: #40645f; }

.tile + .tile::before {
  content: "‹";
  position: absolute;
  top: 45%;
  right: 100%;
  width: 16px;
  color: var(--soft-chalk);
}
