.figures { display: flex; gap: 1.25rem; margin: 0 }
.figures div { display: flex; align-items: baseline; gap: 0.4rem }
dt { color: var(--faint-ink); font-size: 0.8rem }
dd { margin: 0; font: bold 1.3rem var(--font-heading) }
.buttons { display: flex; gap: 0.25rem }

@media (prefers-reduced-motion: no-preference) {
  #cash { animation: ring-up 0.5s ease-out }
}

@keyframes ring-up { from { scale: 1.25; color: var(--primary-text) } }

@media (width < 30rem) {
  .figures div { flex-direction: column; gap: 0 }
  dt { line-height: 1 }
}
