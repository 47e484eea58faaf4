.messages {
  display: grid;
  grid-template-columns: repeat(auto-fill, minmax(min(24rem, 100%), 1fr));
  gap: 1rem;
  margin-bottom: 1rem;
}

article {
  overflow: hidden;
  border: 1px solid var(--border);
  border-radius: var(--radius);
  background: var(--card);
}

article header {
  display: flex;
  align-items: center;
  gap: 0.25rem;
  padding: 0.5rem 0.6rem 0.5rem 1rem;
  background: var(--doctor-tint);
}

article header button { background: var(--card); }
h3 { margin: 0 auto 0 0; color: var(--doctor-text); }

article p {
  margin: 0;
  padding: 0.8rem 1rem 1rem;
  font-size: 0.85rem;
  overflow-wrap: anywhere;
  white-space: pre-wrap;
}

.empty { margin-top: 15vh; }
