.is-picked { border-color: var(--primary); box-shadow: 0 0 0 1px var(--primary) }
.is-faded h3 { text-decoration: line-through; color: var(--muted-foreground) }
.controls { display: flex; flex-wrap: wrap; justify-content: center; gap: 0.35rem; margin-top: 0.25rem }
.stepper { display: flex; align-items: center; border-radius: var(--radius); box-shadow: inset 0 0 0 1px var(--border) }
.stepper b { min-width: 1.1rem }
.never { padding-inline: 0.65rem }
.never[aria-pressed="true"] { background: var(--foreground); color: var(--background) }
.others { display: grid; grid-template-columns: repeat(auto-fill, minmax(min(11rem, 45%), 1fr)); gap: 0.75rem; margin: 0; padding: 0; list-style: none }
.others li { display: flex; flex-direction: column; gap: 0.25rem; margin: 0; text-align: center }
.others .never { white-space: normal; overflow-wrap: anywhere }
