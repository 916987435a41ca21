.plan-picker { display: grid; grid-template-columns: repeat(7, minmax(0, 1fr)); gap: .25rem; text-align: center }
button {
  display: grid; place-content: center; gap: 0; min-height: 3.25rem; padding: 0; opacity: 1;
  border-radius: 8px; font-size: clamp(.65rem, 2.6vw, .8rem); text-align: center; color: var(--muted-foreground);
}
button:enabled:hover { box-shadow: inset 0 0 0 1px var(--primary) }
button:disabled:not(.day-one, .closed) { opacity: .45 }
button[aria-pressed=true] { background: var(--primary-wash); color: var(--primary-text) }
button.closed { background: var(--muted) }
button.day-one { background: var(--sun); color: var(--on-sun) }
