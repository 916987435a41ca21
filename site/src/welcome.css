main {
  display: flex; flex-wrap: wrap; place-content: center; align-items: center; gap: 2rem 5rem;
  min-height: 100dvh; padding: 1.5rem; background: var(--sunrise);
}
.pitch { flex: 0 1 28rem }
.form { flex: 0 1 24rem }
.sun { width: 3.5rem; height: 3.5rem; color: var(--sun-text) }
h1 { font-size: clamp(2.2rem, 5vw, 3.2rem) }
.lead { font-size: 1.3rem }
