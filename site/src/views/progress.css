.progress { gap: 0.75rem }
strong { font-size: 2.2rem; font-weight: 600; font-variant-numeric: lining-nums }
.bar { display: flex; height: 0.6rem; overflow: hidden; border-radius: 1rem; background: var(--empty) }
.bar div { transition: width 0.3s }
.typed { background: var(--primary-text) }
.deduced { background: color-mix(in oklab, var(--primary-text) 40%, var(--card)) }
