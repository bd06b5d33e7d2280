.proposal { display: grid; gap: 1rem }
header { display: flex; flex-wrap: wrap; align-items: baseline; gap: 0.25rem 0.75rem; margin: 0 }
h2 { flex: none; margin: 0 }

dl { display: grid; grid-template-columns: repeat(4, minmax(0, 1fr)); gap: 0.5rem; margin: 0 }
dl > div { padding: 0.75rem 0.9rem; border-radius: var(--radius); background: var(--muted) }
dl > .changed { background: var(--ask-wash) }
dt { display: flex; align-items: center; gap: 0.4rem; color: var(--muted-foreground); font-size: 0.9em }
dd { margin: 0; overflow-wrap: anywhere }
.term { margin-block-start: 0.25rem; font-family: var(--font-heading); font-size: 1.35rem; line-height: 1.25 }
.was { margin-block-start: 0.15rem; color: var(--ask); font-size: 0.9em }
.why { margin: 0; color: var(--muted-foreground); white-space: pre-wrap; overflow-wrap: anywhere }

@media (max-width: 52rem) {
  dl { grid-template-columns: repeat(2, minmax(0, 1fr)) }
  .term { font-size: 1.1rem }
}
