.comment { display: grid; grid-template-columns: minmax(0, 1fr) auto; gap: 0.5rem; align-items: start; max-width: none }
.comment textarea { min-height: 0; width: 100% }

.timeline { display: grid; margin: 0; padding: 0; list-style: none }
.timeline > li { position: relative; display: grid; grid-template-columns: auto minmax(0, 1fr) auto; gap: 0.75rem; padding-bottom: 1rem }
.timeline > li:not(:last-child)::before { content: ""; position: absolute; inset: 2.25rem auto 0.25rem 1rem; border-left: 1px solid var(--border) }
.timeline p { margin: 0 }
.timeline .deed, .timeline :global(time) { padding-top: 0.3rem }
.timeline :global(time) { font-size: 0.8125rem }
.timeline blockquote { margin: 0.15rem 0; padding: 0; border: 0; color: var(--muted-foreground) }
.timeline .said { padding: 0.5rem 0.75rem; width: fit-content; border-radius: var(--radius); background: var(--muted); color: var(--foreground) }
.timeline > .earlier { display: grid; grid-template-columns: 1fr }
.timeline > li.earlier::before { content: none }
