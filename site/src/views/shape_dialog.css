ul { display: grid; gap: 0.5rem; outline: none }
.copy { display: grid; grid-template-columns: minmax(4rem, 5rem) minmax(6rem, 1fr) auto; align-items: center; gap: 0.75rem; margin: 0; padding: 0.25rem 0.75rem 0.25rem 0.25rem; background: var(--paper); border-radius: var(--radius) }
.deals { display: grid; gap: 0.4rem; margin: 0.25rem 0 0.25rem 0.5rem }
.state { display: grid; gap: 0.3rem; max-width: 9.5rem }
.duplicate { display: grid; grid-template-columns: 1fr auto; align-items: center; gap: 1rem; padding-inline-end: 0.75rem }

.forecasts, dd { margin: 0 }
.forecasts div { display: flex; flex-wrap: wrap; justify-content: space-between; align-items: baseline; gap: 0 1rem; padding-block: 0.25rem; border-top: 1px solid var(--rule) }

@media (width < 40rem) {
  .deals { margin-inline-start: 0 }
  .deals:has(:global(.explained)) { grid-column: 1 / -1; margin-inline-start: 0.5rem }
}
