/* The least height keeps what's below from jumping as the cursor moves. */
.inspector { min-height: 7.25rem }
.has-clash { border-color: var(--clash); background: color-mix(in oklab, var(--clash-pale) 40%, var(--card)) }
.has-clash h2 { color: var(--clash) }
[role=alert] { display: grid; gap: inherit }
h2 :global(svg) { margin-inline-end: 0.4rem; vertical-align: -0.1em }
.row { --gap: 0.5rem }

@media print { .inspector:not(.has-clash), .row { display: none } }
