.noes { display: grid; gap: 0.4rem; list-style: none; margin: 0; padding: 0 }
.noes li { margin: 0; padding: 0.6rem 0.9rem; border-radius: var(--radius); background: var(--muted); overflow-wrap: anywhere }
.noes .stands { background: var(--no-wash) }
.stands strong { color: var(--no) }
strong { margin-inline-end: 0.25rem }
.badge { margin-block: 0.15rem; background: var(--no); color: var(--no-wash) }
blockquote { margin: 0.25rem 0 0; padding: 0; border: 0; white-space: pre-wrap }
