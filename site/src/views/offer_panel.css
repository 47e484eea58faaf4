header, footer { display: flex; align-items: start; justify-content: space-between; gap: 0.5rem; }
h2 { margin: 0; font-size: 1.3rem; }
hgroup p { margin: 0.25rem 0 0; color: var(--muted-foreground); }
fieldset { display: grid; gap: 2px; margin: 0; padding: 0; border: 0; }

label {
  display: flex;
  align-items: center;
  gap: 0.75rem;
  padding: 0.4rem 0.6rem;
  border-radius: 8px;
  cursor: pointer;
}

label:hover { background: var(--muted); }
label:has(:checked) { background: color-mix(in oklab, var(--proposed) 10%, transparent); }
label span { display: grid; line-height: 1.3; }
label b { font-weight: 600; }
label small { color: var(--muted-foreground); }
label .problem { color: var(--blocked); }
