p, blockquote { margin: 0; font-size: 0.875rem }
.protest { display: grid; gap: 0.25rem; margin-top: 0.5rem; padding: 0.6rem 0.75rem; border-radius: var(--radius); background: var(--muted) }

/* Each has a box of its own, so that what someone typed can't reorder, cover or pass for the lines around it. */
blockquote { overflow: hidden; padding-block: 0; padding-inline-start: 0.6rem; border-inline-start: 3px solid var(--muted-foreground); font-style: italic; color: var(--foreground); overflow-wrap: anywhere }
