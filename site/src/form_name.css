.name { display: grid; min-width: 0; min-height: 4.6cqw }

button {
  display: grid;
  place-content: center;
  min-width: 0;
  min-height: 0;
  padding: 0;
  border-radius: 0.9cqw;
  color: var(--muted-foreground);
  font-size: max(2.15cqw, 0.62rem);
  white-space: nowrap;
}

button:enabled:hover { background: var(--empty); color: var(--foreground) }
sub { font-size: 0.8em; line-height: 0 }
