.fragment { min-height: 7.25rem }
h2 { flex: 1 0 auto; max-width: 100% }
.places { display: grid; grid-template-columns: 5rem 1fr; align-items: baseline }
.forward { --tone: var(--forward) }
.backward { --tone: var(--backward) }
h3 { margin: 0; font: 600 0.85rem var(--font-sans); color: var(--tone) }
ul { display: flex; flex-wrap: wrap; gap: 0.25rem; margin: 0; padding: 0; list-style: none }
li { margin: 0; font-size: 0.85rem }
li button { display: block; min-height: 0; padding: 0 0.5rem; border: 1.5px solid var(--tone); border-radius: 1rem }
li button:hover { background: var(--muted) }
li button[aria-current=true] { background: var(--tone); color: var(--on-solid) }
.nowhere { border-block: 1.5px solid transparent; color: var(--muted-foreground) }
