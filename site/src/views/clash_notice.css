.clash-notice {
  display: flex;
  align-items: center;
  gap: 0.5rem;
  padding: 0.5rem 1.1rem;
  border: 1px solid var(--clash);
  border-radius: 0.75rem;
  background: color-mix(in oklab, var(--clash-pale) 40%, var(--card));
}

.clash-notice > :global(svg) { flex: none; color: var(--clash) }
p { flex: 1; margin: 0 }
button { flex: none }

@media print { button { display: none } }
