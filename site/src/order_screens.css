.builder { display: grid; grid-template-columns: minmax(0, 1fr) 20rem; gap: 1.5rem; align-items: start; max-width: none }
.kept { grid-column: 1 / -1 }
.kept :global(button) { margin-inline-end: 0.5rem }
.builder button { width: 100%; min-height: 2.6rem }
.builder > :global(.form-error) { grid-column: -2 }

@media (width < 52rem) {
  .builder { grid-template-columns: minmax(0, 1fr) }
}
