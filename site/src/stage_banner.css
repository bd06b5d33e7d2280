.banner { display: flex; flex-wrap: wrap; align-items: center; justify-content: space-between; gap: 0.5rem 1rem; padding: 0.9rem 1.25rem; border-radius: var(--radius); background: var(--muted) }
.banner p { margin: 0; font-family: var(--font-heading); font-size: 1.2rem; overflow-wrap: anywhere }
.stage-asking, .stage-date_passed { background: var(--ask-wash); color: var(--ask) }
.stage-ready { background: var(--yes-wash); color: var(--yes) }
.stage-booked { background: var(--primary); color: var(--primary-foreground) }

.cautions { display: grid; gap: 0.25rem; list-style: none; padding: 0 1.25rem; color: var(--ask) }
.cautions li { display: flex; align-items: center; gap: 0.5rem; margin: 0; overflow-wrap: anywhere }
