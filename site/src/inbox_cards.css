.question { display: grid; gap: .9rem; border-color: var(--primary); box-shadow: 0 0 0 1px var(--primary); background: var(--lift-tint) }
.question h2, .question p { margin: 0 }
.load { font-weight: 500; overflow-wrap: anywhere }
.question button { min-height: 2.75rem }
