.ring {
  --tone: #8c92a8;
  position: relative;
  display: grid;
  grid-template-columns: minmax(0, 1fr);
  gap: 0.35rem;
  padding: 0.6rem 0.75rem 0.7rem;
  border: 1px solid var(--border);
  border-radius: var(--radius);
}

.ring.proposed { --tone: var(--proposed); }

.ring.accepted {
  --tone: var(--accepted);
  background: color-mix(in oklab, var(--accepted) 6%, transparent);
}

.ring.blocked { --tone: var(--blocked); }
.ring:hover { border-color: var(--tone); }
.ring.selected { border-color: var(--tone); box-shadow: 0 0 0 1px var(--tone); }
header { display: flex; align-items: center; justify-content: space-between; gap: 0.5rem; }

/* The title's button covers the whole card, and any other button sits above it. */
.title {
  display: flex;
  align-items: center;
  gap: 0.5rem;
  width: auto;
  font-weight: 600;
  cursor: pointer;
}

.title::after { content: ""; position: absolute; inset: 0; }
header > :global(button:not(.title)) { position: relative; }

.glyph { width: 28px; height: 28px; fill: none; stroke: var(--tone); stroke-width: 2; }
.dot { fill: var(--doctor-color); stroke: var(--card); stroke-width: 1.2; }
ol { display: grid; gap: 0.3rem; margin: 0; padding: 0; list-style: none; }
li { display: grid; margin: 0; line-height: 1.3; }

li small {
  display: flex;
  flex-wrap: wrap;
  align-items: center;
  gap: 0 0.3rem;
  padding-inline-start: 0.92rem;
  color: var(--muted-foreground);
  font-size: 0.82rem;
}

li b { color: var(--foreground); font-weight: 600; }
.members { margin: 0; font-size: 0.85rem; }
