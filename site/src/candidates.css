.candidates { display: grid; gap: .75rem; margin: 0; padding: 0; list-style: none }
.candidate { display: flex; flex-wrap: wrap; align-items: center; gap: .75rem 1.25rem; margin: 0 }
.candidate > .person { flex: 1 }
.candidate > button { min-width: 4.5rem }
.candidate .badge { white-space: normal }
.candidate.best { border-color: var(--primary); box-shadow: 0 0 0 1px var(--primary) }
.candidate.asked { border-color: var(--warning); box-shadow: 0 0 0 1px var(--warning) }
.way { flex-basis: 100%; padding-top: .75rem; border-top: 1px solid var(--border) }

@media (max-width: 36rem) {
  .candidate { column-gap: .75rem }
  .candidate :global(.avatar) { display: none }
}
