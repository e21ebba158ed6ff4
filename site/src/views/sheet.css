.paper { width: min(37rem, 100vw - 1rem); max-width: none; background: var(--sheet); color: var(--ink) }
.contents { display: grid; grid-template-columns: minmax(0, 1fr); gap: 0.85rem }
.title { display: flex; align-items: center; justify-content: space-between }
h2 { font-size: 1.4rem }
