svg { width: 100%; height: auto; overflow: visible }
.upper { color: var(--upper) }
.lower { color: var(--lower) }
polygon { fill: currentColor; fill-opacity: 0.14; stroke: currentColor; stroke-linejoin: round }
circle { fill: currentColor }
text { fill: var(--on-solid); font: 600 11px var(--font-heading); text-anchor: middle; dominant-baseline: central }
.sounding circle { fill: var(--foreground); stroke: var(--foreground); stroke-width: 4 }
