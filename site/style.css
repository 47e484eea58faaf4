@import "stet/look";

@palette { color: #4355d6 }

:root {
  --radius: 10px;
  --paper: light-dark(#f6f7fb, #12131a);
  --proposed: light-dark(#4355d6, #93a1ff);
  --accepted: light-dark(#0b7d55, #4fd1a1);
  --blocked: light-dark(#c8372d, #ff8a80);
}

/* An element sets --hue to a doctor's, and these follow from it. */
* {
  --doctor-color: light-dark(oklch(0.62 0.15 var(--hue)), oklch(0.74 0.13 var(--hue)));
  --doctor-tint: light-dark(oklch(0.94 0.04 var(--hue)), oklch(0.32 0.05 var(--hue)));
  --doctor-text: light-dark(oklch(0.4 0.1 var(--hue)), oklch(0.88 0.07 var(--hue)));
}

.doctor::before {
  content: "";
  display: inline-block;
  width: 0.6em;
  height: 0.6em;
  margin-inline-end: 0.45em;
  border-radius: 50%;
  background: var(--doctor-color);
}

.app {
  display: grid;
  grid-template: auto minmax(0, 1fr) / minmax(0, 1fr);
  height: 100dvh;
  background: var(--paper);
}

.screen { height: 100%; margin: 0; padding: 0; overflow: auto; }

.page {
  display: grid;
  grid-template-columns: minmax(0, 1fr);
  gap: 1rem;
  max-width: 96rem;
  margin-inline: auto;
  padding: 1.25rem;
}

.page h2 { margin: 0; }

.fields { display: grid; grid-template-columns: 1fr 1fr; gap: 0.9rem; }
footer .away { margin-inline-end: auto; }

dialog.confirm p { max-height: 55dvh; overflow-y: auto; white-space: pre-line; }

/* A form waits out of sight behind its question, round which its edges would show. */
.app:has(dialog.confirm[open]) dialog:not(.confirm) { visibility: hidden; }
dialog.roomy { width: min(38rem, 100vw - 2rem); }

textarea.cells {
  field-sizing: fixed;
  height: 10rem;
  font-family: ui-monospace, monospace;
  font-size: 0.85rem;
  white-space: pre;
}

.doubles { display: block; }
.doubles p { margin: 0 0 0.5rem; }
.doubles ul { max-height: 7rem; margin: 0; overflow-y: auto; }

dialog form > p { margin: 0; }

.changes {
  padding-inline: 1rem;
  border: 1px solid var(--border);
  border-radius: var(--radius);
  background: var(--card);
}
