.summary { display: grid; align-content: center; gap: 0.2rem; min-height: 5rem; padding: 0.75rem 1rem; border-inline-start: 4px solid var(--delivered); background: var(--background) }
.summary > * { margin: 0; overflow-wrap: anywhere }

.changes { display: grid; justify-items: start; gap: 0.4rem }
.changes p { margin: 0; overflow-wrap: anywhere }
