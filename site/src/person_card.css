.person { display: flex; flex-direction: column; gap: 0.75rem; margin: 0 }
header { display: flex; align-items: center; gap: 0.75rem; margin: 0 }
.who { display: grid; flex: 1; min-width: 0; overflow-wrap: anywhere }
h3 { margin: 0; font-size: 1.25rem; line-height: 1.2 }
.topics { display: flex; flex-wrap: wrap; gap: 0.3rem; list-style: none; margin: 0; padding: 0 }
.topics li { margin: 0 }
footer { display: grid; grid-template-columns: minmax(0, 1fr); gap: 0.5rem; margin: 0 }
footer .row { --gap: 0.25rem }
.answers { display: grid; grid-template-columns: 1fr 1fr; gap: 0.5rem }

.reply { display: flex; align-items: center; gap: 0.4rem; margin: 0; font-weight: 600 }
.overdue { color: var(--no) }

.standing { display: grid; align-content: start; gap: 0.6rem; flex: 1; padding: 0.75rem 0.9rem; border-radius: var(--radius); background: var(--ask-wash) }
.verdict { display: flex; align-items: center; gap: 0.4rem; margin: 0; color: var(--ask); font-weight: 600 }

.agrees { align-content: center; gap: 0.15rem; background: var(--yes-wash); color: var(--yes); text-align: center }
.agrees .verdict { flex-direction: column; color: inherit; font-family: var(--font-heading); font-size: 1.15rem }
.agrees :global(svg) { width: 1.75rem; height: 1.75rem }
