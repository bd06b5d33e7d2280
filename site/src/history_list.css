.note-form { display: grid; grid-template-columns: 1fr auto; align-items: start; gap: 0.5rem; max-width: none }
.note-form textarea { width: 100%; min-height: 2.5rem }

.history { list-style: none; margin: 1.25rem 0 0; padding: 0 }
.history li { position: relative; display: grid; grid-template-columns: auto 1fr auto; gap: 0 0.75rem; margin: 0; padding-block-end: 1rem }
.history li > div { min-width: 0; padding-block-start: 0.15rem; overflow-wrap: anywhere }
.history :global(time) { padding-block-start: 0.2rem; font-size: 0.85em; white-space: nowrap }

/* The thread that joins one mark to the next. */
.history li:not(:last-child)::before {
  content: "";
  position: absolute;
  inset-block: 1.75rem 0;
  inset-inline-start: 0.85rem;
  border-inline-start: 1px solid var(--border);
}

.mark { display: grid; place-items: center; width: 1.75rem; height: 1.75rem; border-radius: 50%; background: var(--muted); color: var(--muted-foreground) }
.kind-yes .mark { background: var(--yes-wash); color: var(--yes) }
.kind-no .mark { background: var(--no-wash); color: var(--no) }
.kind-setback .mark { background: var(--ask-wash); color: var(--ask) }
.kind-booking .mark { background: var(--primary); color: var(--primary-foreground) }
blockquote { margin: 0.25rem 0 0; white-space: pre-wrap }

@media (max-width: 40rem) {
  .history li { grid-template-columns: auto 1fr }
  .history :global(time) { grid-column: 2 }
}
