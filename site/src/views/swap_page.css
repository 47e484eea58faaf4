.swap-page {
  display: grid;
  grid-template: minmax(0, 1fr) auto / minmax(0, 1fr) 23rem;
  height: 100%;
}

.stage {
  display: grid;
  grid-template: auto minmax(0, 1fr) auto / minmax(0, 1fr);
  background: radial-gradient(light-dark(#d5d8e6, #2a2d3b) 1px, transparent 1.2px) 0 0 / 22px 22px;
}

.toolbar { display: flex; align-items: center; gap: 0.25rem; padding: 0.75rem 1rem 0; }
.toolbar .end { margin-inline-start: auto; }
.only-rings { flex: none; gap: 0.4rem; padding-inline: 0.5rem; white-space: nowrap; }

.legend {
  display: flex;
  flex-wrap: wrap;
  gap: 0 1.1rem;
  margin: 0;
  padding: 0 1rem 0.6rem;
  color: var(--muted-foreground);
  font-size: 0.8rem;
  list-style: none;
}

.legend li { margin: 0; }

.legend li[class]::before {
  content: "";
  display: inline-block;
  width: 1.3rem;
  margin-inline-end: 0.4rem;
  border-top: 2px solid #8c92a8;
  vertical-align: middle;
}

.legend li.proposed::before { border-top: 3px solid var(--proposed); }
.legend li.accepted::before { border-top: 3px solid var(--accepted); }

aside {
  display: grid;
  grid-area: 1 / 2 / 3;
  grid-template-columns: minmax(0, 1fr);
  align-content: start;
  gap: 1.1rem;
  padding: 1rem;
  overflow: auto;
  border-inline-start: 1px solid var(--border);
  outline: 0;
  background: var(--card);
}

.waiting-cancellations {
  display: flex;
  flex-wrap: wrap;
  align-items: center;
  justify-content: space-between;
  gap: 0.5rem;
}

.legend li.blocked::before { border-top: 2px dotted var(--blocked); }
.legend li.how { margin-inline-start: auto; }
.legend li.how::before { content: none; }
.toolbar :global(.offer-picker) { width: 20rem; min-width: 0; background-color: var(--card); }

@media (width < 56rem) {
  .swap-page { display: flex; flex-direction: column; height: auto; }
  .stage { height: min(56dvh, 85vw); min-height: 18rem; }
  .toolbar { gap: 0; padding-inline: 0.5rem; }
  .toolbar .zoom, .legend li.how { display: none; }
  .legend { gap: 0 0.7rem; padding-inline: 0.5rem; font-size: 0.7rem; }
  .legend li[class]::before { width: 0.8rem; }
  aside { overflow: visible; border-inline-start: 0; border-top: 1px solid var(--border); }
}

@media (width < 36rem) {
  .toolbar { flex-wrap: wrap; }
  .toolbar :global(.offer-picker) { width: 100%; }
  .stage { min-height: 20.5rem; }
}
