section { outline: none }
.idle { padding: 3.5rem 1.25rem; border: 1px dashed var(--wood); border-radius: var(--radius); color: var(--faint-ink); text-align: center }

.boards { display: flex; flex-wrap: wrap; gap: 0.6rem }
.order { flex: 1 1 22rem; display: flex; flex-direction: column; gap: 0.35rem; min-width: 0; margin: 0; padding: 0.6rem 0.8rem; background: var(--sheet); border: 1px solid var(--rule); border-radius: var(--radius) }
.long { flex-basis: 100% }
header { display: flex; align-items: center; gap: 0.25rem; line-height: 1.25 }
header > div { flex: 1 }

.board { flex: 1; display: flex; align-items: end; gap: 0 2px; padding-inline: 0.25rem; border-bottom: 6px solid var(--wood); border-radius: 2px; box-shadow: 0 2px 0 var(--dark-wood) }
.board > div { flex: 0 1 5rem; min-width: 0 }
.gap { color: #e8ddca }

.shipped { background: #f1f6e9; border-color: #bcd0ac; --stamp: var(--good) }
.short { background: #fcefe8; border-color: #e6bfae; --stamp: var(--bad) }
.stamp { padding: 0 0.5rem; border: 3px double; border-radius: 4px; color: var(--stamp); font: bold 0.8rem/1.6 var(--font-heading); letter-spacing: 0.1em; text-transform: uppercase; rotate: -5deg }

/* On a crowded board the pieces overlap, rather than shrink to nothing. */
.long .board { padding-inline-end: 1.75rem }
.board :global(svg) { min-width: 2.75rem }
.piece { position: relative }

@media (prefers-reduced-motion: no-preference) {
  .piece { animation: set-down 0.45s ease-out }
  .stamp { animation: stamp 0.25s 0.4s ease-in backwards }
}

@keyframes set-down { from { opacity: 0.1; translate: 0 -1rem } }
@keyframes stamp { from { opacity: 0; scale: 1.6 } }
