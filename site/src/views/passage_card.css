h2 { flex: 1 }
h2 label { font: inherit }
textarea { min-height: 3.5rem }
ol { display: grid; grid-template-columns: minmax(0, 1fr); gap: 0.15rem; margin: 0; padding: 0; list-style: none }
[role=status]:empty { margin-top: -0.5rem }
.refusal { color: var(--clash); overflow-wrap: anywhere }
.totals { font-weight: 600 }

/* A trace fades only if the next one is slow to come, so that it doesn't flicker at each key. */
ol[aria-busy=true] { opacity: 0.5; transition: opacity 0.2s 0.25s }

@media screen { textarea { max-height: 10rem } }

@media print {
  .panel.passage, ol { display: block; break-inside: auto }
  .panel.blank, header :global(button) { display: none }
  textarea { margin-block: 0.5rem; resize: none }
}
