.builder { display: grid; grid-template-columns: minmax(0, 1fr) 20rem; gap: 1.5rem; align-items: start; max-width: none }

@media (width < 52rem) {
  .builder { grid-template-columns: minmax(0, 1fr) }
}
