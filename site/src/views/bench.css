section { outline: none }
.heading { margin-bottom: 0.1rem }
.heading > :global(.explained) { align-self: stretch; margin-bottom: 0.25rem }
.racks, .cupboards p { color: var(--faint-ink); font-size: 0.82rem }
.cupboards { display: flex; flex-wrap: wrap; align-items: center; gap: 0.25rem 0.75rem; margin-block: 0.35rem 0.75rem }

.shelves { position: relative; isolation: isolate; display: grid; grid-template-columns: repeat(auto-fill, minmax(6.6rem, 1fr)); row-gap: 0.9rem }
.shelves li { margin: 0 }

/* A tile's plank is as wide as the bench, so that it runs the whole width however few molds there are. */
.shelves li::before {
  content: "";
  position: absolute;
  z-index: -1;
  inset-inline: 0;
  height: 1.2rem;
  margin-top: 5.8rem;
  background: linear-gradient(var(--wood) 0.4rem, var(--dark-wood) 0 0.55rem, #e0d5c5 0, var(--paper));
}

.mold { display: grid; grid-template-columns: 6.5rem; justify-content: center; gap: 0.55rem; width: 100%; padding: 0; text-align: center }
.stand { width: 6rem; justify-self: center }
.label { position: relative; display: grid; gap: 0.15rem; font-size: 0.78rem; line-height: 1.2; white-space: nowrap }
.each-copy { position: relative; display: grid; padding: 0.1rem 0.2rem; border: 1px solid var(--rule); border-radius: 4px }
.racked { background: #fff3d9; border: 1px solid; color: #8a4b21 }
.each-copy.racked { padding-inline-end: 0.45rem }
.each-copy > :global(svg) { position: absolute; inset: 0.12rem 0.05rem auto auto; width: 0.75rem; height: 0.75rem }
.legend { display: inline-flex; margin-inline-end: 0.35rem; padding: 0.1rem; border-radius: 4px; vertical-align: middle }
.to-cast { color: var(--primary-text); font-size: 0.75rem }
