.person { display: flex; flex-direction: column; gap: 0.85rem; margin: 0 }
header { display: flex; align-items: center; gap: 0.75rem }
.who { flex: 1; min-width: 0; overflow-wrap: anywhere }
h3 { font-size: 1.15rem; line-height: 1.2 }
.topics { display: flex; flex-wrap: wrap; gap: 0.3rem; list-style: none; margin: 0; padding: 0 }
.topics li { margin: 0 }

.standing { display: grid; align-content: start; gap: 0.6rem; flex: 1; padding: 0.75rem 0.9rem; border-radius: var(--radius); background: var(--ask-wash) }
.standing.agrees { background: var(--yes-wash) }
.verdict { display: flex; align-items: center; gap: 0.4rem; color: var(--ask); font-weight: 600 }
.agrees .verdict { color: var(--yes) }
