.ranked { display: inline-flex; align-items: center; gap: .5rem }
.place { min-width: 1.25rem; font-variant-numeric: tabular-nums }
.shared { white-space: nowrap }
.ask { display: grid; justify-items: end; gap: .15rem; white-space: normal; text-align: end }

@media (width < 62rem) {
  #ranking :global(.day-strip) { grid-template-columns: repeat(5, minmax(1.75rem, 2.25rem)) }
}
