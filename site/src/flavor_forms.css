form { text-align: start }
.look-picker { --doughnut-size: 9rem; display: grid; grid-template-columns: auto 1fr; gap: 0.5rem 1.5rem; align-items: center }
.look-picker :global(.doughnut) { grid-row: span 3 }
