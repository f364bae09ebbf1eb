aside { position: sticky; top: 4.5rem; margin: 0 }
.progress { position: sticky; top: 3.2rem; z-index: 1; padding-block: 0.5rem; background: var(--background) }
