.points { display: grid; grid-template-columns: auto minmax(0, 1fr); gap: 0.35rem 0.9rem; margin: 0 }
.points > div { display: grid; grid-column: span 2; grid-template-columns: subgrid; align-items: baseline }
dt :global(svg) { display: inline-block; margin-inline-end: 0.4rem; vertical-align: -0.15em }
dt { color: var(--muted-foreground); white-space: nowrap }
dd { margin: 0; overflow-wrap: anywhere }
del { color: var(--muted-foreground) }
strong { display: inline-block }
small { display: block; color: var(--muted-foreground) }
