aside { position: sticky; top: 4.5rem; margin: 0 }
.progress { position: sticky; top: 0; z-index: 1; padding-block: 0.5rem; background: var(--background) }
