.is-picked { border-color: var(--primary); box-shadow: 0 0 0 1px var(--primary) }
.is-faded h3 { text-decoration: line-through; color: var(--muted-foreground) }
.controls { display: flex; flex-wrap: wrap; justify-content: center; gap: 0.35rem; margin-top: 0.25rem }
.stepper { display: flex; align-items: center; border-radius: var(--radius); box-shadow: inset 0 0 0 1px var(--border) }
.stepper b { min-width: 1.1rem }
.never { padding-inline: 0.65rem }
.never[aria-pressed="true"] { background: var(--foreground); color: var(--background) }
