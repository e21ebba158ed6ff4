.welcome { display: flex; flex-wrap: wrap; align-items: center; justify-content: center; gap: 0.75rem 2.5rem; padding: 1.25rem clamp(1rem, 3vw, 2.5rem); background: var(--sheet); border: 4px double var(--rule) }
.picture { flex: 0 1 min(15rem, 45vw); margin-top: max(-4.5rem, -14vw) }
.steps { flex: 1 1 18rem }
h3 { font-size: 1.25rem }
ol { display: grid; gap: 0.4rem; margin: 0.6rem 0 0; padding-inline-start: 1.2rem }
li { margin: 0 }
button { justify-self: start }
