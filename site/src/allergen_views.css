.clash { align-self: center; height: auto; white-space: normal }
.allergens { column-gap: 1.5rem }
.hold, .hold p, .clash-warning, .clash-warning p { margin: 0 }
.hold .remedy, .clash-warning .remedy { margin-top: 0.35rem }

/* A printer may leave out colors. */
@media print {
  .hold { border: 3px solid }
}
