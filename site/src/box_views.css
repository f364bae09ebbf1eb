.space { position: relative; display: grid; place-items: center; aspect-ratio: 1; min-width: 0 }
.open, .flagged { margin: 5%; border: 2px dashed; border-radius: 50%; font: bold 1.15rem/1 var(--font-heading) }
.open { color: #cf7596 }
.flagged { color: var(--destructive); background: var(--card) }
.pin { position: absolute; inset: auto 0 0 auto; display: grid; padding: 0.17rem; border-radius: 50%; background: var(--primary); color: var(--primary-foreground) }
.pin :global(svg) { width: 0.6rem; height: 0.6rem; fill: currentColor }

.contents { --doughnut-size: 1.5rem; display: grid; gap: 0.3rem; margin: 0; padding: 0 }
.contents li { display: flex; align-items: center; gap: 0.5rem }
.contents .space { width: var(--doughnut-size); margin: 0 }
.contents small { margin-inline-start: auto; color: var(--primary-text); white-space: nowrap }
.avoids { font-size: 0.875rem }
.nevers { font-size: 0.875rem; color: var(--muted-foreground) }
.nevers b { color: var(--foreground) }
