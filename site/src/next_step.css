.step { padding: 1.1rem 1.25rem; border-radius: 1rem; background: var(--cream) }
.step button:not(.primary) { background: var(--card); box-shadow: 0 0 0 1px var(--border) }
