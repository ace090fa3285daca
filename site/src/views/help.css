.help { width: 36rem }
h2 { font: 600 1.4rem var(--font-heading); outline: none }
h3 { margin: 1rem 0 0.4rem; font-size: 1rem }
ul { margin: 0 }
footer { display: flex; justify-content: end; margin-top: 1rem }
