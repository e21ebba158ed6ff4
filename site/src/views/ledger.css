section { padding: 0.5rem 1rem 1rem; background: var(--sheet); border: 1px solid var(--rule); border-radius: var(--radius) }
