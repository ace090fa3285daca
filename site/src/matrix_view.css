.matrix {
  position: relative;
  display: grid;
  grid-template-columns: 0.85fr repeat(12, minmax(0, 1fr)) 0.85fr;
  font-size: max(2.8cqw, 0.78rem);
  outline: none;
  user-select: none;
}

[role=row] { display: contents }

/* Cells touch, so that a drag can be measured in cells. The gaps are inside them. */
.cell { aspect-ratio: 1; padding: 0.22cqw; cursor: cell; touch-action: none }

.cell span {
  display: grid;
  place-items: center;
  height: 100%;
  border-radius: 0.9cqw;
  background: var(--empty);
  font-family: var(--font-heading);
  line-height: 1;
  transition: background-color 0.25s, opacity 0.2s;
}

.diagonal span { background: var(--empty-diagonal) }
.deduced span { background: var(--pitch-pale); color: var(--pitch-ink) }
.typed span { background: var(--pitch-solid); color: var(--on-solid); font-weight: 700 }

.clashing span {
  background: repeating-linear-gradient(135deg, var(--clash-pale) 0 0.7cqw, var(--card) 0 1.4cqw);
  box-shadow: inset 0 0 0 2px var(--clash);
  color: var(--clash);
  font-weight: 700;
}

.matrix:not(.searching) .cursor span { position: relative; outline: 2px solid var(--muted-foreground); outline-offset: 1px }
.matrix:not(.searching):focus-within .cursor span { outline: 3px solid var(--foreground) }

.cause span { box-shadow: inset 0 0 0 2px var(--foreground), inset 0 0 0 4px var(--paper); border-radius: 50% }
.searching .cell:not(.matched) span { opacity: 0.3 }

.name {
  display: grid;
  place-items: stretch;
  min-width: 0;
  min-height: 4.6cqw;
  color: var(--muted-foreground);
  font-size: max(2.15cqw, 0.62rem);
}

.name span { place-self: center; white-space: nowrap }
.name sub { font-size: 0.8em; line-height: 0 }
.unknown { opacity: 0.6 }
