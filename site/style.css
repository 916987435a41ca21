@import "stet/look";

@palette { color: #4b45b2; gray: warm }

:root {
  --radius: 10px;
  --font-heading: "Iowan Old Style", Charter, Georgia, serif;

  /* The sunrise's colors mark day one, and the days that need a stand-in. */
  --sun: #f5a524;
  --on-sun: #3b2405;
  --sun-text: light-dark(#854a06, #fbc875);
  --sun-wash: color-mix(in oklab, var(--sun) 14%, var(--card));
  --primary-wash: color-mix(in oklab, var(--primary) 11%, var(--card));
  --sunrise: linear-gradient(20deg, color-mix(in oklab, var(--sun) 32%, var(--card)), var(--primary-wash) 75%);
}

.pair { display: grid; grid-template-columns: repeat(auto-fit, minmax(10rem, 1fr)); gap: 1rem }
.columns { --column-width: 22rem; align-items: start }
.card-grid { display: grid; grid-template-columns: repeat(auto-fill, minmax(min(100%, 26rem), 1fr)); gap: 1rem; align-items: start }
.facts > * { display: inline-block }
.facts > :not(:last-child)::after { content: "·"; margin-inline: .5em }
.flow > section { border-top: 1px solid var(--border) }
.card.stack > p { margin: 0; overflow-wrap: anywhere }

/* For whatever was typed in a textarea. */
.keeps-lines { white-space: pre-line }

.sign-in { width: 100%; max-width: 24rem; margin-inline: auto }
.signed-out { visibility: hidden }
.sign-in-again { width: 26rem; border: 0; background: none; box-shadow: none }
.sign-in-again[open] { display: grid; gap: 1rem }
.sign-in-again > .row { order: -1 }
.sign-in-again::backdrop { background: var(--background) }
fieldset[name=code] { display: contents }
