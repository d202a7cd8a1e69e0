.extra { display: grid; margin: 0; text-align: end; line-height: 1.15; white-space: nowrap }
.extra strong { font-size: 1.35rem; font-variant-numeric: tabular-nums }

.trip { display: grid; grid-template-columns: auto minmax(3rem, 1fr) auto minmax(3rem, 1fr) auto; align-items: start; gap: .75rem; font-size: .875rem }
.trip p { margin: 0 }
.place { display: grid; line-height: 1.3 }
.place:last-child { text-align: end }
.place small { color: var(--muted-foreground) }
.lift { text-align: center }
.lift strong { display: flex; align-items: center; gap: .3rem; color: var(--primary-text) }
.leg { text-align: center; font-size: .75rem; color: var(--muted-foreground); border-bottom: 2px dotted currentColor; white-space: nowrap }

/* On a phone the way runs down the screen. */
@media (max-width: 36rem) {
  .trip { grid-template-columns: minmax(0, 1fr); gap: .1rem }
  .place { display: flex; justify-content: space-between; align-items: center; gap: 1rem }
  .trip .leg { margin-left: .4rem; padding: .1rem .75rem; text-align: start; border-bottom: 0; border-left: 2px dotted currentColor }
}

.request-link {
  display: flex; flex-wrap: wrap; align-items: center; gap: .25rem .5rem; margin-top: .4rem; padding: .6rem 2.25rem .6rem .75rem; position: relative;
  border-radius: var(--radius); background: var(--muted); color: inherit; text-decoration: none;
}
.request-link:hover { background: var(--lift-tint) }
.request-link > span:first-child { display: grid; flex: 1 1 11rem }
.request-link > :global(svg) { position: absolute; right: .75rem; top: calc(50% - .5em) }
