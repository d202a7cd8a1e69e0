.extra { display: grid; margin: 0; text-align: end; line-height: 1.15; white-space: nowrap }
.extra strong { font-size: 1.35rem; font-variant-numeric: tabular-nums }

.trip { display: grid; grid-template-columns: 1fr minmax(3rem, 1fr) auto minmax(3rem, 1fr) 1fr; align-items: start; gap: .5rem; font-size: .875rem }
.trip p { margin: 0 }
.place { display: grid; line-height: 1.3 }
.place:last-child { text-align: end }
.place small { color: var(--muted-foreground) }
.lift { text-align: center }
.lift strong { display: flex; align-items: center; gap: .3rem; color: var(--primary-text) }
.leg { text-align: center; font-size: .75rem; color: var(--muted-foreground); border-bottom: 2px dotted currentColor; white-space: nowrap }

.request-link {
  display: flex; align-items: center; gap: .5rem; margin-top: .4rem; padding: .6rem .75rem;
  border-radius: var(--radius); background: var(--muted); color: inherit; text-decoration: none;
}
.request-link:hover { background: var(--lift-tint) }
.request-link > span:first-child { display: grid; flex: 1 }
