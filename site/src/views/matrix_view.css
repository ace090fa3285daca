.matrix {
  position: relative;
  display: grid;
  grid-template-columns: 1.25fr repeat(12, minmax(0, 1fr)) 0.85fr;
  font-size: max(2.8cqw, 0.78rem);
  outline: none;
  user-select: none;
}

[role=row] { display: contents }

/* Cells touch, so that a drag can be measured in cells. The gaps are inside them. */
.cell { aspect-ratio: 1; padding: 0.22cqw; cursor: cell; touch-action: none }

.cell span {
  display: grid;
  place-items: center;
  height: 100%;
  border-radius: 0.9cqw;
  background: var(--empty);
  font-family: var(--font-heading);
  line-height: 1;
  transition: background-color 0.25s, opacity 0.2s, scale 0.25s;
}

.diagonal span { background: var(--empty-diagonal) }
.deduced span { background: var(--pitch-pale); color: var(--pitch-ink) }
.typed span { background: var(--pitch-solid); color: var(--on-solid); font-weight: 700 }

.clashing span {
  background: repeating-linear-gradient(135deg, var(--clash-pale) 0 0.7cqw, var(--card) 0 1.4cqw);
  box-shadow: inset 0 0 0 2px var(--clash);
  color: var(--clash);
  font-weight: 700;
}

@media screen {
  .matrix:not(.searching) .cursor span {
    position: relative;
    z-index: 1;
    outline: 2px solid var(--muted-foreground);
    outline-offset: 1px;
  }

  .matrix:not(.searching):focus-within .cursor span { outline: 3px solid var(--foreground) }
}

.cause span { box-shadow: inset 0 0 0 2px var(--foreground), inset 0 0 0 4px var(--paper); border-radius: 50% }

.searching .cell:not(.matched, .sounding) span { opacity: 0.3 }

.sounding span {
  position: relative;
  z-index: 1;
  scale: 1.25;
  background: var(--pitch-solid, var(--empty));
  box-shadow: 0 0.4cqw 1.6cqw rgb(0 0 0 / 0.35);
  color: var(--on-solid);
  transition: none;
}
