.partners { container-type: inline-size }
.pictures { display: grid; grid-template-columns: 3.2fr 1fr; place-items: center; gap: 0.25rem 1rem }
select { width: auto }
header select { margin-inline-end: auto; font-weight: 600 }
ul { display: grid; gap: 0.15rem; margin: -0.35rem 0 0; padding: 0; list-style: none }

.line {
  position: relative;
  display: grid;
  grid-template-columns: 2.4rem minmax(0, 1fr) 1.9rem 4.6rem;
  align-items: center;
  gap: 0.3rem;
  margin: 0 -0.5rem;
  padding: 0.25rem 0.5rem;
  border-radius: 0.5rem;
}

.line b { font-size: 0.9rem }
.chosen b { color: var(--upper) }
li:hover, .shown { background: var(--muted) }
.shown b { color: var(--lower) }

/* The name's button covers its whole line, under the other buttons. */
.show { position: static; min-height: 0; padding: 0; text-align: start }
.show::after { content: ""; position: absolute; inset: 0 }
.line > :global(button:not(.show)) { position: relative }

.notes { display: flex; gap: 2px; font: clamp(0.72rem, 2.7cqw, 0.95rem) / 1.75rem var(--font-heading) }
.notes span { flex: 1; min-width: 0; border-radius: 0.25rem; color: var(--muted-foreground); text-align: center }
.notes span:nth-child(-n + 6) { background: var(--pitch-pale); color: var(--pitch-ink) }
.notes span:nth-child(6) { margin-inline-end: 0.4rem }
.notes span.sounding { background: var(--pitch-solid); color: var(--on-solid) }

footer {
  display: flex;
  flex-wrap: wrap;
  justify-content: space-between;
  gap: 0.5rem;
  padding-top: 0.6rem;
  border-top: 1px solid var(--border);
}

footer label { display: flex; align-items: center; gap: 0.6rem }

.source { font: italic 0.95rem var(--font-heading); color: var(--muted-foreground) }

@media print { footer, .line > :global(button:not(.show)) { display: none } }

@container (width < 28rem) {
  .pictures { grid-template-columns: 1fr }
  .pictures > :global(.dial) { max-width: 9rem }
  .line { grid-template-columns: 1fr auto auto }
  .notes { grid-area: 2 / 1 / 3 / -1; font-size: 0.85rem }
  .chosen { grid-template-columns: 1fr auto }
}
