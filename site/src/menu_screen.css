.hero { display: flex; align-items: center; justify-content: space-between; gap: 3rem; padding: clamp(1.25rem, 4vw, 3rem); border-radius: 1.5rem; background: var(--cream) }
.hero h1 { font-size: clamp(1.8rem, 4vw, 2.6rem); line-height: 1.1 }
.hero em, .hero li :global(svg) { color: var(--primary-text) }
.hero ul { display: grid; gap: 0.6rem; margin: 0; padding: 0; font-size: 1.02rem }
.hero li { display: flex; align-items: center; gap: 0.7rem }
.hero .carton { flex: 0 0 min(20rem, 35%); rotate: 3deg }
h2 { font-family: var(--font-heading); font-size: 1.5rem }
a.button { min-height: 2.75rem; padding-inline: 1.5rem; font-size: 1rem }

@media (width < 44rem) {
  .hero .carton { display: none }
  .hero ul { font-size: 0.9rem }
}
