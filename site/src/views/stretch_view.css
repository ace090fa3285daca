.stretch { position: relative; margin: 0 -0.5rem; padding: 0.35rem 0.5rem; border-radius: 0.5rem; break-inside: avoid }
.stretch:has(button):hover, .selected { background: var(--muted) }
.selected { box-shadow: inset 3px 0 var(--foreground) }

h3 { margin: 0 0 0.2rem; font: 400 0.9rem var(--font-sans) }
h3 small { font-size: 0.85rem; color: var(--muted-foreground) }
.strays, .slip { color: var(--clash) }
p { font-size: 0.9rem }

/* The name's button covers its whole statement. */
button { position: static; display: inline; min-height: 0; padding: 0 }
button::after { content: ""; position: absolute; inset: 0 }

.groups, .group { display: flex; flex-wrap: wrap; align-items: start; gap: 0.3rem 2px }

/* A chord has round brackets, and lacks one where it runs on into another stretch. */
.chord { margin-inline: 2px; padding-inline: 4px; border-inline: 2px solid transparent; border-radius: 0.6rem / 50% }
.chord.begins { border-inline-start-color: var(--muted-foreground) }
.chord.ends { border-inline-end-color: var(--muted-foreground) }

.label { display: grid; align-content: start; justify-items: center; line-height: 1.25 }
.label span { font-size: 0.8rem; color: var(--muted-foreground) }
.label small { padding-inline: 2px; font-size: 0.7rem; font-weight: 600; color: var(--clash) }

.label b {
  min-width: 1.9rem;
  border: 2px solid transparent;
  border-radius: 0.3rem;
  background: var(--pitch-pale);
  color: var(--pitch-ink);
  font: 400 1rem / 1.5rem var(--font-heading);
  text-align: center;
}

[data-remark]:not([data-remark=shared]) b { border-color: var(--clash); background: none; color: var(--clash) }
[data-remark=missing] b { border-style: dashed }
[data-remark=stray] b { border-radius: 50% }
[data-remark=shared] small { font-weight: 400; color: var(--muted-foreground) }

.sounding .label b { background: var(--pitch-solid); color: var(--on-solid) }
