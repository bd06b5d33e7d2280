.couple { font-family: var(--font-heading); font-size: 1.1em; font-weight: 600 }
.match { display: block; font-weight: normal; overflow-wrap: anywhere }
.tally { display: inline-flex; align-items: center; gap: 0.5rem; white-space: nowrap }
.dots { display: inline-flex; gap: 3px; min-width: 2.9rem }
.dots i { width: 0.6rem; height: 0.6rem; border: 1.5px solid var(--ask); border-radius: 50% }
.dots .filled { border-color: var(--yes); background: var(--yes) }
.stage { display: inline-flex; flex-wrap: wrap; gap: 0.25rem }
