.person { display: inline-flex; align-items: center; gap: .65rem; min-width: 0; vertical-align: middle; text-align: start }
.person > span { display: grid; min-width: 0; line-height: 1.3; overflow-wrap: anywhere }
.person b { font-weight: 600 }
