.own { border-top: 4px solid var(--primary) }
.own > * { margin: 0 }
.own > button { width: 100%; min-height: 2.75rem }
.figure { display: flex; gap: 0.75rem; align-items: baseline }
.figure strong { font: 700 2.25rem / 1 var(--font-heading) }

.what-if { padding: 0.75rem; border-radius: var(--radius); background: var(--muted) }
.what-if input { min-width: 0; text-align: end }
.what-if output:not(:empty) { display: block; margin-top: 0.5rem; font-weight: 600 }
