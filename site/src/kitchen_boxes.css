.kitchen-boxes { display: grid; grid-template-columns: repeat(auto-fill, minmax(min(19rem, 100%), 1fr)); gap: 1rem }
article { display: flex; flex-direction: column; gap: 0.8rem; overflow-wrap: anywhere; break-inside: avoid }
.is-short { border-color: var(--destructive) }
.heading { display: flex; align-items: center; gap: 0.75rem }
.heading hgroup { flex: 1; gap: 0 }
.box-number { flex: none; display: grid; place-items: center; min-width: 2.6rem; height: 2.6rem; border-radius: 0.7rem; background: var(--cream); font: bold 1.3rem var(--font-heading) }
.note { padding: 0.4rem 0.7rem; border-radius: 0.5rem; background: var(--muted) }
.picture { width: 12.5rem }
.actions { margin-top: auto }
input { flex: 0 1 16rem }
