.cover-day { flex-wrap: wrap; justify-content: end }
.cover-day > .stack { flex: 1 1 20rem }
.who { min-width: 9rem }
.cover-day small.end { white-space: normal }
