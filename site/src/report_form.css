.shortcuts { display: grid; grid-template-columns: 1fr 1fr; gap: .5rem }
.shortcuts > button { min-height: 3rem }
.shortcuts > :first-child { grid-column: span 2 }
.shortcuts > [aria-pressed=true] { border-color: var(--primary); background: var(--lift-tint); box-shadow: 0 0 0 1px var(--primary) }
.outcome { margin: 0 0 .25rem }
.effects { overflow-wrap: anywhere }
