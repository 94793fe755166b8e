.grower { display: flex; gap: 0.6rem; align-items: center }

/* This is the only way to a protest, so no name may make it too small to press. */
.name { flex: 0 1 auto; min-width: 24px; min-height: 24px; height: auto; color: inherit; text-decoration-color: var(--border); font-weight: 600; text-align: start; white-space: normal; overflow-wrap: anywhere }

.place { display: grid; flex: none; place-items: center; width: 1.9rem; height: 1.9rem; border-radius: 50%; background: var(--muted); font-weight: 600; font-variant-numeric: tabular-nums }
.place.first { background: #ffd479; color: #4a3200 }
.weight { font-size: 1.1rem; font-variant-numeric: tabular-nums }

.attempts { display: inline-flex; align-items: start; vertical-align: middle }
.attempt { --tomato-size: 1.5rem; display: grid; justify-items: center; width: 2.9rem; min-height: 2.5rem; align-content: start }
.attempt small { color: var(--foreground); font-size: 0.75rem; line-height: 1.4; font-variant-numeric: tabular-nums }
.attempt del { color: var(--muted-foreground); background: none; text-decoration: line-through }
.left { align-self: center; margin-inline-start: 0.5rem; white-space: nowrap }
