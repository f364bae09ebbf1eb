.tray { --doughnut-size: 1.75rem; flex-wrap: nowrap }

@media (width < 36rem) {
  .stats { display: grid; grid-template-columns: repeat(3, auto); gap: 0.5rem 1rem }
  .stats dt { font-size: 0.8rem }
  .stats dd { font-size: 1.15rem }
}
