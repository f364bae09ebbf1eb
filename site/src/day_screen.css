.tray { --doughnut-size: 1.75rem; flex-wrap: nowrap }
