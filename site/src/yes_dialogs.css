.agreed-terms { display: grid; gap: 0.25rem; list-style: none; margin: 0; padding: 0.75rem 0.9rem; border-radius: var(--radius); background: var(--muted) }
.agreed-terms li { display: flex; justify-content: space-between; gap: 1rem; margin: 0; overflow-wrap: anywhere }
.agreed-terms span { flex: none }
