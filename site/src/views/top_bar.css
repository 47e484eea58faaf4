.top-bar {
  display: flex;
  align-items: center;
  gap: 0.25rem;
  min-height: 3.5rem;
  padding: 0 1rem;
  border-bottom: 1px solid var(--border);
  background: var(--card);
}

h1 {
  display: flex;
  align-items: center;
  gap: 0.6rem;
  margin: 0;
  font-size: 1.05rem;
  white-space: nowrap;
}

h1 img { width: 1.75rem; max-width: none; }
.rest-rule { display: flex; align-items: center; gap: 0.4rem; margin-inline: auto 0.75rem; }
.rest-rule input { width: 4.2rem; }

.limits {
  display: flex;
  flex-wrap: wrap;
  justify-content: end;
  gap: 0.25rem 0.4rem;
  margin: 0;
  padding: 0.3rem 1rem;
  border-bottom: 1px solid var(--border);
  background: var(--card);
  list-style: none;
}

.limits li { margin: 0; }

.screens { align-self: stretch; margin: 0 0 0 1.5rem; border: 0; box-shadow: none; }

@media (width < 56rem) {
  .top-bar { flex-wrap: wrap; gap: 0; padding: 0.4rem 0.5rem 0; }
  h1 { font-size: 0.95rem; }
  .screens { order: 1; width: 100%; min-height: 2.5rem; margin: 0 0.5rem; }
  .rest-rule { margin-inline-end: 0.25rem; }
  .limits { justify-content: start; }
  .limits li { font-size: 0.7rem; }
}

@media (width < 36rem) {
  h1 span { position: absolute; clip-path: inset(50%); }
}
