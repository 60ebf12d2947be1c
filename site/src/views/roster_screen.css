.who, .actions { display: inline-flex; align-items: center }
.who { gap: 0.6rem }
.several { display: inline-flex; flex-wrap: wrap; gap: 0.25rem; white-space: normal }
.bookings { column-gap: 0.7rem }
.missed { color: var(--bad) }
