.name { display: grid; min-width: 0; min-height: 4.6cqw }

/* The explanations speak of rows and columns by number, so those are written outside the names. */
.prime::before, .inversion::before {
  content: attr(data-line);
  place-self: center;
  color: color-mix(in oklab, var(--muted-foreground) 75%, var(--paper));
  font: italic max(1.8cqw, 0.55rem) / 1 var(--font-heading);
}

.prime { grid-template-columns: 1fr 2.2fr }
.inversion { grid-template-rows: auto 4.6cqw }

button {
  display: grid;
  place-content: center;
  min-width: 0;
  min-height: 0;
  padding: 0;
  border-radius: 0.9cqw;
  color: var(--muted-foreground);
  font: max(2.3cqw, 0.65rem) var(--font-heading);
  white-space: nowrap;
}

button:enabled:hover { background: var(--empty); color: var(--foreground) }
sub { font-size: 0.8em; line-height: 0 }
