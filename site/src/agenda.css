.agenda { margin: 0; padding: 0; list-style: none }
.agenda > li { margin: 0 }
.agenda > .same-job { margin-top: .35rem }
.over { opacity: .65 }

.drive {
  display: flex; align-items: center; gap: .5rem; margin: 0 0 0 1.25rem; padding: .7rem .9rem;
  border-left: 2px dotted var(--muted-foreground); color: var(--muted-foreground); font-size: .875rem;
}
.drive.tight { color: var(--warning); border-color: currentColor; font-weight: 500 }

.appointment { display: grid; gap: .35rem; border-left: 4px solid var(--job); overflow-wrap: anywhere }
.appointment.help { border-left-color: var(--primary); background: var(--lift-tint) }
.appointment > * { margin: 0 }
.appointment > .actions { margin-top: .4rem }
.actions:not(:has(button)) { display: none }
.booked { font-size: .875rem; color: var(--warning) }
.when { font-size: .875rem; font-weight: 600; color: var(--muted-foreground) }
.detail { display: flex; gap: .5rem; white-space: pre-line }
.detail :global(svg) { flex: none; margin-top: .2em }
