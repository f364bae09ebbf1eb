@import "stet/look";

@palette { color: #d6336c; gray: warm }

:root {
  --radius: 0.75rem;
  --font-heading: "Iowan Old Style", "Palatino Linotype", Palatino, Georgia, serif;
  --cream: color-mix(in srgb, #f5a65b 14%, var(--card));
}

.brand { font-family: var(--font-heading); font-size: 1.15rem }
.narrow > form.card { max-width: none }
.my-name { max-width: 10rem; overflow: hidden; text-overflow: ellipsis }

.flavor-grid { display: grid; grid-template-columns: repeat(auto-fill, minmax(min(11rem, 45%), 1fr)); gap: 0.75rem; padding: 0; list-style: none }
.flavor { --doughnut-size: 5.5rem; display: flex; flex-direction: column; align-items: center; gap: 0.4rem; margin: 0; padding: 1rem 0.75rem; text-align: center; overflow-wrap: anywhere }
.flavor > h3 { margin: 0; font-size: 1rem }
.flavor > p { flex: 1; margin: 0; font-size: 0.85rem; color: var(--muted-foreground) }
.is-faded > .doughnut { filter: grayscale(1); opacity: 0.4 }

.unsaved { padding-inline: 1rem }
.shop-notice { white-space: pre-line; overflow-wrap: anywhere }

/* A pink bakery box, seen from above. */
.carton {
  --doughnut-size: 100%;
  display: grid;
  grid-template-columns: repeat(3, 1fr);
  gap: 0.3rem;
  padding: 0.55rem;
  border: 0.45rem solid color-mix(in srgb, #f0608f 48%, var(--card));
  border-radius: 0.8rem;
  background: color-mix(in srgb, #f0608f 9%, var(--card));
  box-shadow: inset 0 2px 6px #8f1d4526, 0 6px 14px -8px #8f1d4566;
}
.carton.size-dozen { grid-template-columns: repeat(4, 1fr) }

.sign-in { width: 100%; max-width: 24rem; margin-inline: auto }
.signed-out { visibility: hidden }
.sign-in-again { width: 26rem; border: 0; background: none; box-shadow: none }
.sign-in-again[open] { display: grid; gap: 1rem }
.sign-in-again > .row { order: -1 }
.sign-in-again::backdrop { background: var(--background) }
fieldset[name=code] { display: contents }

@media print {
  .screen-only, .shell > header { display: none }
}
