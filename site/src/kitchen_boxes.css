.kitchen-boxes { display: grid; grid-template-columns: repeat(auto-fill, minmax(min(19rem, 100%), 1fr)); gap: 1rem }
article { display: flex; flex-direction: column; gap: 0.8rem; overflow-wrap: anywhere; break-inside: avoid }
article > :global(:is(p, ul, div)) { margin-block: 0 }
.is-packed { background: color-mix(in srgb, #2f9e44 8%, var(--card)) }
.is-collected { background: var(--muted); color: var(--muted-foreground) }
.is-short { border-color: var(--destructive) }
.is-held { border-color: var(--destructive); background: var(--card); box-shadow: 0 0 0 2px var(--destructive) }
.heading { display: flex; align-items: center; gap: 0.75rem }
.heading hgroup { flex: 1; gap: 0 }
.heading h3 { font-size: 1.05rem }
.box-number { flex: none; display: grid; place-items: center; min-width: 2.6rem; height: 2.6rem; border-radius: 0.7rem; background: var(--cream); font: bold 1.3rem var(--font-heading) }
.note { padding: 0.4rem 0.7rem; border-radius: 0.5rem; background: var(--muted) }
.kept-out { font-size: 0.875rem; color: var(--muted-foreground) }
.kept-out b { color: var(--foreground) }
.picture { width: 12.5rem }
article > .row.actions { margin-top: auto }
input { flex: 0 1 16rem }
.segmented { flex-wrap: wrap; max-width: 100% }
