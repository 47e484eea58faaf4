.notice {
  display: flex;
  justify-content: center;
  gap: 0 0.75rem;
  margin: 0;
  padding: 0.4rem 1rem;
  border-bottom: 1px solid var(--border);
  background: color-mix(in oklab, var(--proposed) 10%, var(--card));
}

li + li { margin-top: 0.4rem; }
