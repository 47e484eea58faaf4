/* It always has room for five doctors, so that the canvas doesn't jump from one ring to the next. */
.rest-check {
  display: grid;
  grid-template: auto 9.6rem / minmax(0, 1fr);
  gap: 0.35rem;
  padding: 0.7rem 1rem;
  border-top: 1px solid var(--border);
  background: var(--card);
  --hue: 270;
}

header { display: flex; flex-wrap: wrap; align-items: baseline; gap: 0 0.6rem; }
h2, p { margin: 0; }
p, ul, .days { color: var(--muted-foreground); font-size: 0.8rem; }

ul {
  display: flex;
  flex-wrap: wrap;
  gap: 0 0.9rem;
  margin: 0 0 0 auto;
  padding: 0;
  list-style: none;
}

li { display: flex; align-items: center; gap: 0.35rem; margin: 0; }
li i { width: 1rem; height: 0.7rem; }

.lanes { display: grid; grid-template-rows: 1.3rem; grid-auto-rows: 1fr; }

.lane {
  display: grid;
  grid-template-columns: 8.5rem minmax(0, 1fr) 6.5rem;
  grid-auto-flow: column;
  align-items: center;
  gap: 0.5rem;
}

.name { overflow: hidden; text-overflow: ellipsis; white-space: nowrap; }
.track { position: relative; height: 100%; overflow: hidden; }

.lane:not(.days) .track {
  background: linear-gradient(to right, var(--border) 1px, transparent 1px) 0 0 / calc(100% / var(--days)) 100%;
}

.days .track span { position: absolute; font-size: 0.72rem; white-space: nowrap; }
.track i { position: absolute; top: calc(50% - 0.55rem); min-width: 3px; height: 1.1rem; }

i { border-radius: 4px; }
.bar.kept { background: light-dark(#c3c7d6, #50556a); }
.bar.given { border: 1.5px dashed var(--doctor-color); }
.bar.received { background: var(--doctor-color); }
.bar.too_close { background: var(--blocked); }
.waiting { place-content: center; grid-template: none; min-height: 12.7rem; text-align: center; }

.rest {
  background: repeating-linear-gradient(135deg, color-mix(in oklab, var(--doctor-color) 40%, transparent) 0 2px, transparent 2px 5px);
}

.figures { display: flex; gap: 1.5rem; }
.figure { width: 7.2rem; }
.figure.run { width: 5.4rem; }

.verdict, .figure {
  display: flex;
  align-items: center;
  justify-content: end;
  gap: 0.3rem;
  white-space: nowrap;
}

.lane:not(.days) :is(.verdict, .figure) { color: var(--accepted); font-weight: 600; }
.lane.short .verdict, .lane:not(.days) .figure.over { color: var(--blocked); }

@media (width < 72rem) {
  .days .minor { visibility: hidden; }
}

@media (width < 104rem) {
  .days:has(.figures) .minor { visibility: hidden; }
}

/* There's no room beside the bars, so the figures go under them. */
@media (width < 78rem) {
  .rest-check:has(.figures) { grid-template-rows: auto 15rem; }
  .lanes:has(.figures) { grid-template-rows: 2.6rem; }
  .lane:has(.figures) { grid-template-rows: 1fr auto; row-gap: 0; }
  .figures { grid-area: 2 / 1 / 3 / -1; justify-content: end; font-size: 0.75rem; }
  .figure { width: 6.2rem; }
  .figure.run { width: 4.8rem; }
}

@media (width < 56rem) {
  .rest-check { order: 1; }
  .lane { grid-template-columns: 5rem minmax(0, 1fr) 4.8rem; font-size: 0.75rem; }
  ul { margin: 0; }
}

/* It stands out above and below the new shift, which may lie right on top of it. */
.track .too_close { top: calc(50% - 0.75rem); height: 1.5rem; }
