aside { outline: none }
.offers { display: grid; grid-template-columns: repeat(auto-fill, minmax(min(19rem, 100%), 1fr)); gap: 0.6rem }
.nobody { padding: 1.25rem; border: 1px dashed var(--wood); border-radius: var(--radius); color: var(--faint-ink); text-align: center }

.offer { display: grid; grid-template-columns: 4.5rem 1fr; gap: 0.45rem 0.75rem; margin: 0; padding: 0.6rem 0.75rem; background: var(--sheet); border: 1px solid var(--rule); border-radius: var(--radius); box-shadow: 0 1px 3px #5a3c1a1a }
.terms { display: grid; align-content: center; gap: 0.15rem }
h3 { display: flex; justify-content: space-between; gap: 0.5rem }
.tags { display: flex; gap: 0.3rem }
footer { grid-column: 1 / -1; display: flex; align-items: center; gap: 0.5rem; padding-top: 0.45rem; border-top: 1px dashed var(--rule) }
.outlook { flex: 1; font-size: 0.82rem; line-height: 1.3 }
.counted { white-space: nowrap }

/* These come first, so that no number of offers pushes them off the screen. */
.fashions { display: grid; grid-template-columns: 1fr 1fr; gap: 0.2rem 0.5rem; margin-bottom: 0.4rem; padding: 0.5rem 0.75rem; background: #ecdfc8; border-radius: var(--radius); font-size: 0.85rem }
.fashions > p { grid-column: 1 / -1 }
.fashion { display: grid; grid-template-columns: 2.5rem 1fr; align-items: center; gap: 0.5rem; line-height: 1.2 }
.fashion small { display: block }

@media (width >= 60rem) {
  aside { position: sticky; top: 4rem; max-height: calc(100dvh - 4.5rem); overflow-y: auto; scrollbar-width: thin }
}

@media (prefers-reduced-motion: no-preference) {
  .offer { animation: arrive 0.35s ease-out }
}

@keyframes arrive { from { opacity: 0.2; translate: 0 0.5rem } }
