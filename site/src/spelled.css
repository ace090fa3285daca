/* The four choices close up to fit a phone or a small window. */
@media (width < 72rem) { [role="group"] > button { flex: auto; padding-inline: 0.4rem } }

.rule { fill: none; stroke: var(--muted-foreground); stroke-width: 0.7 }
text { font-size: 18px; text-anchor: end; translate: 0 6px }
text.flat { translate: 0 3.5px }
.note.sounding { fill: var(--foreground) }
.note.sounding ellipse { stroke: var(--foreground); stroke-width: 3 }
