section { outline: none }
.heading { margin-bottom: 0.1rem }
.heading > :global(.explained) { align-self: stretch; margin-bottom: 0.25rem }
.racks { margin-bottom: 0.75rem; color: var(--faint-ink); font-size: 0.82rem }

/* The planks are a background, so that they run the whole width however few molds there are. */
.shelves {
  display: grid;
  grid-template-columns: repeat(auto-fill, minmax(6.6rem, 1fr));
  grid-auto-rows: 11.25rem;
  background: linear-gradient(transparent 5.8rem, var(--wood) 0 6.2rem, var(--dark-wood) 0 6.35rem, #5a3c1a22 0, transparent 7rem) 0 0 / 100% 11.25rem;
}

.shelves li { margin: 0 }
.mold { display: grid; grid-template-columns: 6rem; justify-content: center; gap: 0.55rem; width: 100%; padding: 0; text-align: center }
.label { position: relative; display: grid; gap: 0.1rem; font-size: 0.78rem; line-height: 1.2; white-space: nowrap }
.to-cast { color: var(--primary-text); font-size: 0.75rem }
