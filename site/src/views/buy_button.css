/* A frame ties a button to its lines. */
.purchase { display: grid; align-content: start; gap: 0.3rem }
.explained { width: 15.5rem; padding: 0.35rem; background: var(--sheet); border: 1px solid var(--rule); border-radius: var(--radius) }
.remark { padding-inline: 0.2rem; line-height: 1.3 }
.neutral { color: var(--faint-ink) }

/* On a phone it has a row to itself. */
@media (width < 40rem) {
  .explained { grid-column: 1 / -1; flex-basis: 100%; width: auto }
}
