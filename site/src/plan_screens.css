form { max-width: none }
.when { display: grid; grid-template-columns: repeat(auto-fit, minmax(12rem, 1fr)); gap: 1rem; align-items: start }
.when .alert { grid-column: 1 / -1 }
.batches { display: grid; grid-template-columns: repeat(auto-fill, minmax(min(18rem, 100%), 1fr)); gap: 0.6rem }
.batch { --doughnut-size: 2.75rem; padding: 0.6rem 0.8rem }
.batch label { display: flex; gap: 0.75rem; align-items: center; overflow-wrap: anywhere }
.batch input { flex: none; width: 5.5rem; margin-inline-start: auto }

/* A refusal lists the new counts, so it has to scroll clear of a phone's bottom bar. */
form > :global(.form-error) { scroll-margin-block-end: 5rem }
