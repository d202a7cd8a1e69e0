.question { display: grid; gap: .9rem; margin-bottom: .75rem; border-color: var(--primary); box-shadow: 0 0 0 1px var(--primary); background: var(--lift-tint) }
.question h2, .question p { margin: 0 }
.load { overflow-wrap: anywhere }
.appointed { font-size: 1.1rem; font-weight: 600 }
.question button { min-height: 2.75rem }
.question button:not(.primary) { background: var(--card); box-shadow: inset 0 0 0 1px var(--border) }
