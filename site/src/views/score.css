svg { width: 100%; height: auto }
.first-half { fill: var(--paper) }
.rule { fill: none; stroke: var(--muted-foreground); stroke-width: 0.7 }
.clef { fill: var(--foreground) }
.clef path { fill: none; stroke: var(--foreground); stroke-width: 1.8; stroke-linecap: round }
.upper { fill: var(--upper) }
.lower { fill: var(--lower) }
