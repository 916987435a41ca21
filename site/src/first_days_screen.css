.welcome {
  display: grid; grid-template-columns: repeat(auto-fit, minmax(min(100%, 20rem), 1fr)); align-items: center; gap: 1.5rem;
  padding: clamp(1rem, 3vw, 2rem); border-radius: calc(var(--radius) * 2); background: var(--sunrise); overflow-wrap: anywhere;
}
h1 { font-size: clamp(1.75rem, 4vw, 2.5rem) }
.greeting { font-family: var(--font-heading); font-size: 1.1rem; overflow-wrap: anywhere }
.whereabouts { display: grid; grid-template-columns: auto 1fr; align-items: center; gap: .35rem .6rem; overflow-wrap: anywhere }
.card-grid { grid-template-columns: repeat(auto-fill, minmax(min(100%, 20rem), 1fr)) }
