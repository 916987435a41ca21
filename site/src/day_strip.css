.day-strip { display: grid; grid-template-columns: repeat(10, minmax(1.5rem, 2.25rem)); gap: 3px }
.day-strip > span {
  display: grid; place-content: center; height: 2.4rem; border-radius: 6px;
  text-align: center; line-height: 1.15; font-size: .85rem;
}
small { font-size: .62rem; color: inherit }
.in { background: var(--primary); color: var(--primary-foreground) }
.in:first-child { background: var(--sun); color: var(--on-sun) }
.away { border: 1px dashed var(--input); color: var(--muted-foreground) }
.away b { font-weight: 400 }
