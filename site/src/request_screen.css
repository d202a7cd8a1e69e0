.covered { border-color: var(--success); box-shadow: 0 0 0 1px var(--success) }
.history { display: grid; gap: .6rem; margin: 0; padding: 0 0 0 1rem; border-left: 2px solid var(--border); list-style: none }
.history li { display: grid; margin: 0; overflow-wrap: anywhere }
h1 { margin-top: .4rem; overflow-wrap: anywhere }
.stack > :global(h2:not(:first-child)) { margin-top: 1rem }
