@import "stet/look";

@palette { color: #3d4a8f; gray: warm; buttons: ink }

:root {
  --font-heading: "Iowan Old Style", Charter, "Palatino Linotype", Georgia, "Liberation Serif", serif;
  --paper: light-dark(#faf7f0, #171614);
  --empty: light-dark(#efeadf, #252320);
  --empty-diagonal: light-dark(#e2dbcb, #35312c);
  --clash: light-dark(#b91c1c, #ff8f87);
  --clash-pale: light-dark(#fcdcd8, #4d1d1a);
  --forward: light-dark(#1d5fd1, #7db1ff);
  --backward: light-dark(#b8500a, #ffab5e);
  --upper: light-dark(#6b3fd0, #bba1ff);
  --lower: light-dark(#087a55, #5fd6a6);
  --on-solid: light-dark(#fff, #171614);
}

/* Each pitch has its own hue, which an element gets by setting --pitch. Neighbors round the color
   wheel are a semitone apart. */
[style*="--pitch"] {
  --hue: calc(var(--pitch) * 30 + 250);
  --pitch-pale: light-dark(oklch(0.925 0.045 var(--hue)), oklch(0.32 0.045 var(--hue)));
  --pitch-ink: light-dark(oklch(0.33 0.07 var(--hue)), oklch(0.9 0.06 var(--hue)));
  --pitch-solid: light-dark(oklch(0.51 0.11 var(--hue)), oklch(0.79 0.11 var(--hue)));
}

html, body { background: var(--paper) }

.workbench { max-width: 82rem; margin-inline: auto; padding: 0 clamp(0.5rem, 2vw, 1.75rem) 1rem }

/* The board is as large as it can be while it and its keyboard fit the window. */
.workbench > main {
  display: grid;
  grid-template-columns: clamp(26rem, min(100dvh - 9rem, 54vw), 48rem) minmax(0, 1fr);
  align-items: start;
  gap: 1rem 2rem;
}

.board { container-type: inline-size; position: sticky; top: 0.5rem }

@media (width < 56rem) {
  .workbench > main { grid-template-columns: minmax(0, 40rem); justify-content: center }
  .board { position: static }
}

.panels { display: grid; gap: 0.75rem; grid-template-columns: minmax(0, 1fr) }

.panel {
  display: grid;
  grid-template-columns: minmax(0, 1fr);
  align-content: start;
  gap: 0.5rem;
  padding: 0.9rem 1.1rem;
  border: 1px solid var(--border);
  border-radius: 0.75rem;
  background: var(--card);
}

.panel > header { display: flex; flex-wrap: wrap; align-items: center; gap: 0.25rem 0.75rem }
.panel h2 { margin: 0; font: 600 1.3rem var(--font-heading) }
.panel h2 small { font: 400 0.85rem var(--font-sans); color: var(--muted-foreground) }
.panel p { margin: 0 }

@media print {
  :root { --paper: #fff; print-color-adjust: exact }
  .panel { break-inside: avoid }
}
