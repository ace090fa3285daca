svg { position: absolute; grid-area: 2 / 2 / 14 / 14; width: 100%; height: 100%; overflow: visible; pointer-events: none }
/* A pale edge keeps a loop clear of the dark cells that it crosses. */
svg { filter: drop-shadow(0 0 1px var(--paper)) drop-shadow(0 0 1px var(--paper)) }
rect { fill: none; stroke: currentColor; stroke-width: 0.065 }
path { fill: currentColor }
.forward { color: var(--forward) }
.backward { color: var(--backward) }
.upper { color: var(--upper) }
.lower { color: var(--lower) }
.selected { color: var(--foreground) }
.selected rect { stroke-width: 0.085 }
