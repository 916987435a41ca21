.calendar { display: grid; grid-template-columns: repeat(5, minmax(0, 1fr)); gap: .5rem; padding: 0; list-style: none }
.calendar.with-weekend { grid-template-columns: repeat(7, minmax(0, 1fr)) }
li { margin: 0; padding: .65rem .75rem; border-radius: var(--radius); break-inside: avoid }
.weekday { padding-block: 0; font-size: .8rem; font-weight: 600; color: var(--muted-foreground) }
.other-day { border: 1px dashed var(--border); font-size: .8rem; color: var(--muted-foreground) }
.closed-day { display: grid; align-content: start; gap: .45rem; border: 1px solid var(--border); color: var(--muted-foreground) }
.closed-day b { font-size: .8rem }
.office-day { display: grid; align-content: start; gap: .45rem; min-height: 6rem; background: var(--primary-wash) }
.office-day.gap { background: var(--sun-wash) }
.office-day.booked { background: var(--success-soft) }
.office-day.nobody { background: var(--destructive-soft); box-shadow: inset 0 0 0 2px var(--destructive) }
.office-day.past { background: var(--muted) }
.office-day[aria-current] { outline: 2px solid var(--primary) }
.when { display: flex; flex-wrap: wrap; justify-content: space-between; column-gap: .5rem; font-size: .8rem }
.when span { color: var(--muted-foreground) }
.when .first { padding-inline: .5rem; border-radius: 1rem; background: var(--sun); color: var(--on-sun); font-weight: 600 }
.absence { color: var(--sun-text) }
.booked .absence, .nobody .absence { color: var(--muted-foreground) }

@media (width < 52rem) {
  .calendar, .calendar.with-weekend { grid-template-columns: repeat(auto-fill, minmax(14rem, 1fr)) }
  .weekday, .other-day { display: none }
  .office-day { min-height: 0 }
}
