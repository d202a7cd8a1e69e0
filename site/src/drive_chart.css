input { width: 4.5rem; text-align: center; font-variant-numeric: tabular-nums }
input.within { background: var(--muted) }
input.missing { border-style: dashed; border-color: var(--warning); background: color-mix(in srgb, var(--warning) 10%, var(--background)) }
form { gap: .25rem; white-space: normal }
