#canvas {
  position: relative;
  overflow: clip;
  min-height: 0;
  cursor: grab;
  touch-action: none;
  user-select: none;
  outline-offset: -2px;
}

.world { position: absolute; top: 0; left: 0; transform-origin: 0 0; }

.nothing {
  position: absolute;
  inset: 0;
  display: grid;
  place-content: center;
  gap: 0.25rem;
  margin: 0;
  padding: 2rem;
  color: var(--muted-foreground);
  text-align: center;
}

.nothing b { color: var(--foreground); font-size: 1.15rem; }
