section { outline: none }
.idle { padding: 3.5rem 1.25rem; border: 1px dashed var(--wood); border-radius: var(--radius); color: var(--faint-ink); text-align: center }

.boards { display: flex; flex-wrap: wrap; gap: 0.6rem }
.order { flex: 1 1 22rem; display: flex; flex-direction: column; gap: 0.35rem; min-width: 0; margin: 0; padding: 0.6rem 0.8rem; background: var(--sheet); border: 1px solid var(--rule); border-radius: var(--radius) }
.long { flex-basis: 100% }
header { display: flex; align-items: center; gap: 0.25rem; line-height: 1.25 }
header > div { flex: 1 }

/* The pots shrink to fit on one shelf, down to a size that can be read, and then take more. */
.board { flex: 1; display: grid; grid-template-columns: repeat(auto-fit, minmax(2.75rem, max-content)); align-content: end; gap: 1rem 2px; padding-inline: 0.25rem; border-bottom: 6px solid var(--wood); border-radius: 2px; box-shadow: 0 2px 0 var(--dark-wood) }
.board > div { position: relative; width: 5rem; max-width: 100% }
/* Each pot stands on a length of plank, and a full row of those makes an upper shelf. */
.board > div::after { content: ""; position: absolute; inset: 100% -0.25rem auto; height: 6px; background: var(--wood); box-shadow: 0 2px 0 var(--dark-wood) }
.gap { color: #e8ddca }

.shipped { background: #f1f6e9; border-color: #bcd0ac; --stamp: var(--good) }
.short { background: #fcefe8; border-color: #e6bfae; --stamp: var(--bad) }
.stamp { padding: 0 0.5rem; border: 3px double; border-radius: 4px; color: var(--stamp); font: bold 0.8rem/1.6 var(--font-heading); letter-spacing: 0.1em; text-transform: uppercase; rotate: -5deg }

@media (prefers-reduced-motion: no-preference) {
  .piece > :global(svg) { animation: set-down 0.45s ease-out }
  .stamp { animation: stamp 0.25s 0.4s ease-in backwards }
}

@keyframes set-down { from { opacity: 0.1; translate: 0 -1rem } }
@keyframes stamp { from { opacity: 0; scale: 1.6 } }
