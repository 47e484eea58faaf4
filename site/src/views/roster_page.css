.chart {
  overflow: auto;
  border: 1px solid var(--border);
  border-radius: var(--radius);
  background: var(--card);
}

table {
  width: 100%;
  min-width: 76rem;
  margin: 0;
  table-layout: fixed;
  border-collapse: separate;
  border-spacing: 0;
}

th, td { padding: 3px; border: 0; border-top: 1px solid var(--border); vertical-align: middle; }
thead th { border-top: 0; padding-block: 0.6rem; text-align: center; }
td { height: 3.4rem; border-left: 1px solid color-mix(in oklab, var(--border) 55%, transparent); }

tr > :first-child {
  position: sticky;
  left: 0;
  z-index: 1;
  width: 9.5rem;
  padding-inline: 0.75rem;
  background: var(--card);
  text-align: start;
}

tbody th { color: var(--foreground); font-size: inherit; white-space: normal; }
.weekend { background: color-mix(in oklab, var(--muted) 70%, transparent); }

.mark {
  display: grid;
  width: 100%;
  padding: 0.25rem 0;
  gap: 0;
  border: 1.5px solid transparent;
  border-radius: 6px;
  background: var(--doctor-tint);
  color: var(--doctor-text);
  text-align: center;
  line-height: 1.25;
}
.mark + .mark { margin-top: 3px; }
.mark b { font-size: 0.8rem; hyphens: auto; overflow-wrap: anywhere; white-space: normal; }
.mark small { color: inherit; font-size: 0.66rem; letter-spacing: -0.02em; }
.mark.offered { border: 1.5px dashed var(--doctor-color); }

.mark.given {
  border-color: var(--border);
  background: none;
  color: var(--muted-foreground);
  text-decoration: line-through;
}

.mark.received { background: var(--doctor-text); color: var(--card); }

.key {
  display: flex;
  flex-wrap: wrap;
  gap: 0.5rem 1.25rem;
  margin: 0;
  padding: 0;
  list-style: none;
  color: var(--muted-foreground);
  --hue: 260;
}

.key li { display: flex; align-items: center; gap: 0.4rem; margin: 0; }
.key .mark { width: 1.5rem; height: 1rem; }
:is(.short-rests, .breaches) { display: block; }

td { position: relative; }

.add {
  display: grid;
  place-items: center;
  width: 100%;
  height: 2.6rem;
  border-radius: 6px;
  color: var(--doctor-text);
  opacity: 0;
}

.add:hover, .add:focus-visible { background: var(--doctor-tint); opacity: 1; }

.mark + .add {
  position: absolute;
  right: -2px;
  bottom: -2px;
  width: 1.2rem;
  height: 1.2rem;
  border: 1px solid var(--doctor-color);
  border-radius: 50%;
  background: var(--card);
}

td:hover .add { opacity: 1; }
.key .end { margin-inline-start: auto; }

@media (hover: none) {
  .add:only-child { opacity: 0.25; }
}

@media (width < 56rem) {
  tr > :first-child { width: 6.5rem; padding-inline: 0.5rem; font-size: 0.8rem; }
}

@media (width < 36rem) {
  .actions { display: grid; grid-template-columns: 1fr 1fr; width: 100%; }
  .actions .ghost { background: var(--card); }
}

.empty { margin-top: 15vh; }
