h2 a { color: inherit; text-decoration: none }
h2 a:hover { text-decoration: underline }
.agreed { list-style: none; padding: 0 }
.agreed li { margin: 0; white-space: normal }
h2.waiting { margin-block-start: 2.5rem; color: var(--muted-foreground); font-size: 1.75rem }
