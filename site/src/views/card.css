.offer { position: absolute; translate: -50% -50%; transition: opacity 0.15s; }

.face {
  display: grid;
  grid-template-columns: minmax(0, 1fr);
  align-content: center;
  gap: 1px;
  width: 100%;
  height: 100%;
  padding: 0 14px;
  border: 1.5px solid color-mix(in oklab, var(--doctor-color) 55%, transparent);
  border-radius: 14px;
  background: var(--doctor-tint);
  box-shadow: 0 2px 8px #10143214;
  color: var(--foreground);
  line-height: 1.2;
  text-align: center;
  cursor: grab;
}

.face > * { overflow: hidden; text-overflow: ellipsis; white-space: nowrap; }
.face .owner { color: var(--doctor-text); font-size: 13px; font-weight: 600; }
.face b { font-size: 16.5px; }
.face small { color: var(--doctor-text); font-size: 12px; }

.offer.open .face {
  border-style: dashed;
  border-color: var(--doctor-color);
  background: var(--card);
  box-shadow: none;
}

.tick {
  position: absolute;
  top: calc(50% - 11px);
  left: 6px;
  display: grid;
  place-items: center;
  width: 22px;
  height: 22px;
  pointer-events: none;
  border-radius: 50%;
  background: var(--accepted);
  color: var(--card);
}

.begun {
  position: absolute;
  top: 0;
  left: 50%;
  padding: 0 0.6em;
  pointer-events: none;
  border-radius: 1em;
  background: var(--foreground);
  color: var(--card);
  font-size: 12px;
  font-weight: 600;
  translate: -50% -60%;
}

.dimmed { opacity: 0.25; }

.face[aria-pressed="true"], .target .face {
  outline: 3px solid var(--doctor-color);
  outline-offset: 2px;
}

.handle {
  position: absolute;
  top: calc(50% - 11px);
  right: 6px;
  display: grid;
  place-items: center;
  width: 22px;
  height: 22px;
  border: 1.5px solid var(--doctor-color);
  border-radius: 50%;
  background: var(--card);
  color: var(--doctor-text);
  cursor: crosshair;
  transition: scale 0.1s;
}

.handle::after { content: ""; position: absolute; inset: -8px; }
.handle:hover { background: var(--doctor-text); color: var(--card); scale: 1.15; }

.distant .face { padding: 0 6px; border-width: 3px; line-height: 1.1; }
.distant .face .owner { font-size: 23px; }
.distant .face b { font-size: 26px; }
.distant .begun { font-size: 20px; translate: -50% -75%; }
.distant small, .distant .tick, .distant:not(:hover) .handle { display: none; }
