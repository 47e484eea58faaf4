hgroup h2 { margin: 0; font-size: 1.3rem; }
hgroup p { margin: 0.25rem 0 0; color: var(--muted-foreground); }
section { display: grid; grid-template-columns: minmax(0, 1fr); gap: 0.6rem; }
header { display: flex; align-items: center; justify-content: space-between; }

h3 {
  margin: 0;
  color: var(--muted-foreground);
  font-size: 0.75rem;
  letter-spacing: 0.06em;
  text-transform: uppercase;
}

.note { margin: 0; color: var(--muted-foreground); font-size: 0.82rem; }
.note.blocked { color: var(--blocked); }
