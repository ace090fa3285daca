header { display: flex; flex-wrap: wrap; align-items: center; gap: 0.5rem 1rem; padding-block: 0.75rem }
h1 { margin: 0 auto 0 0; font-size: 1.45rem; font-weight: 600; letter-spacing: -0.01em }
h1 span { font-style: italic; font-weight: 400; color: var(--muted-foreground) }
.tools { display: flex; flex-wrap: wrap; align-items: center; gap: 0.25rem }

/* A shorter title keeps the bar to one line in a small window. */
@media screen and (56rem <= width < 72rem) {
  header { column-gap: 0.5rem }
  h1 span { display: none }
}

@media (width < 36rem) {
  header { justify-content: space-between; gap: 0.4rem }
  h1, h1 + .tools { width: 100% }
  h1 { font-size: 1.3rem }
  .segmented { flex: auto }
}

@media print { .tools, .segmented { display: none } }
