.own-boxes { display: grid; grid-template-columns: repeat(auto-fill, minmax(min(30rem, 100%), 1fr)); gap: 1rem; align-items: start; overflow-wrap: anywhere }
.inside { display: grid; grid-template-columns: 13rem 1fr; gap: 1.25rem; align-items: start }

@media (width < 36rem) {
  .inside { grid-template-columns: 1fr }
}
