.messages {
  display: grid;
  grid-template-columns: repeat(auto-fill, minmax(min(24rem, 100%), 1fr));
  gap: 1rem;
  margin-bottom: 1rem;
}

article {
  overflow: hidden;
  border: 1px solid var(--border);
  border-radius: var(--radius);
  background: var(--card);
}

article header {
  display: flex;
  align-items: center;
  gap: 0.25rem;
  padding: 0.5rem 0.6rem 0.5rem 1rem;
  background: var(--doctor-tint);
}

article header button { background: var(--card); }
h3 { margin: 0 auto 0 0; color: var(--doctor-text); }

.text { padding: 0.8rem 1rem 1rem; font-size: 0.85rem; overflow-wrap: anywhere; }
.text p { min-height: 0.3rem; margin: 0 0 0.25rem; }

.text .key {
  padding-inline-start: 0.6rem;
  border-inline-start: 3px solid var(--doctor-color);
  font-weight: 600;
}

.cancellation { border: 2px solid var(--blocked); }
.cancellation header { background: color-mix(in oklab, var(--blocked) 10%, transparent); }
.cancellation .key { border-color: var(--blocked); }

.banner {
  display: flex;
  align-items: center;
  gap: 0.4rem;
  padding: 0.25rem 0.6rem 0.25rem 1rem;
  background: var(--blocked);
  color: var(--card);
  font-weight: 600;
}

.banner button { margin-inline-start: auto; background: var(--card); color: var(--foreground); }

.empty { margin-top: 15vh; }
