#canvas {
  position: relative;
  overflow: clip;
  min-height: 0;
  cursor: grab;
  touch-action: none;
  user-select: none;
  outline-offset: -2px;
}

.world { position: absolute; top: 0; left: 0; transform-origin: 0 0; }
.world > svg { position: absolute; width: 1px; max-width: none; height: 1px; overflow: visible; }

.nothing {
  position: absolute;
  inset: 0;
  display: grid;
  place-content: center;
  gap: 0.25rem;
  margin: 0;
  padding: 2rem;
  color: var(--muted-foreground);
  text-align: center;
}

.nothing b { color: var(--foreground); font-size: 1.15rem; }

.offer { position: absolute; translate: -50% -50%; transition: opacity 0.15s; }

.face {
  display: grid;
  grid-template-columns: minmax(0, 1fr);
  align-content: center;
  gap: 1px;
  width: 100%;
  height: 100%;
  padding: 0 14px;
  border: 1.5px solid color-mix(in oklab, var(--doctor-color) 55%, transparent);
  border-radius: 14px;
  background: var(--doctor-tint);
  box-shadow: 0 2px 8px #10143214;
  color: var(--foreground);
  line-height: 1.2;
  text-align: center;
  cursor: grab;
}

.face > * { overflow: hidden; text-overflow: ellipsis; white-space: nowrap; }
.face .owner { color: var(--doctor-text); font-size: 13px; font-weight: 600; }
.face b { font-size: 17px; }
.face small { color: var(--doctor-text); font-size: 12px; }

.offer.open .face {
  border-style: dashed;
  border-color: var(--doctor-color);
  background: var(--card);
  box-shadow: none;
}

.tick {
  position: absolute;
  top: -8px;
  left: -8px;
  display: grid;
  place-items: center;
  width: 24px;
  height: 24px;
  border-radius: 50%;
  background: var(--accepted);
  color: var(--card);
}

.arrow { color: light-dark(#8c92a8, #767c94); transition: opacity 0.15s; }
.arrow.proposed { color: var(--proposed); }
.arrow.accepted { color: var(--accepted); }
.line { fill: none; stroke: currentColor; stroke-width: 1.6; stroke-linecap: round; }
.head { fill: currentColor; }
.arrow:is(.proposed, .accepted) .line { stroke-width: 3.5; }

.dimmed { opacity: 0.25; }
.arrow.lit .line { stroke-width: 3.5; }
.arrow.lit.open { color: var(--foreground); }

@media (prefers-reduced-motion: no-preference) {
  .arrow.lit .line { stroke-dasharray: 9 7; animation: flow 0.7s linear infinite; }
}

@keyframes flow {
  to { stroke-dashoffset: -16; }
}
