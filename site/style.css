@import "stet/look";

@palette { color: #a8481f; gray: warm }

:root {
  --font-heading: "Iowan Old Style", "Palatino Linotype", Palatino, Georgia, "DejaVu Serif", serif;
  --radius: 8px;
  --paper: #f5eddf;
  --sheet: #fffcf5;
  --rule: #dfd1b9;
  --ink: #33261d;
  --faint-ink: #6d5d4e;
  --wood: #b98a55;
  --dark-wood: #86603a;
  --water: #2f73a8;
  --good: #2c6b45;
  --caution: #8f5a08;
  --bad: #ad3524;
}

body, .page { min-height: 100dvh; background: var(--paper); color: var(--ink) }
.page {
  --background: var(--sheet);
  --secondary: #ecdcc0;
  --muted: #f1e7d5;
  --accent: #f1e7d5;
  --border: var(--rule);
}

h1, h2, h3 { font-family: var(--font-heading); margin: 0 }
h2 { font-size: 1.2rem }
h3 { font-size: 1rem }
p { margin: 0 }
small { color: var(--faint-ink) }

.bare { list-style: none; margin: 0; padding: 0 }
.remark { font-size: 0.82rem }
.remark .link { color: inherit; font: inherit; text-decoration: underline; vertical-align: baseline }
.good { color: var(--good) }
.caution { color: var(--caution) }
.bad { color: var(--bad) }

/* A frame ties a button to its lines. */
.purchase, .sale { display: grid; align-content: start; gap: 0.3rem }
.explained { width: 15.5rem; padding: 0.35rem; background: var(--sheet); border: 1px solid var(--rule); border-radius: var(--radius) }
.explained .remark { padding-inline: 0.2rem; line-height: 1.3 }
.neutral { color: var(--faint-ink) }

/* On a phone it has a row to itself. */
@media (width < 40rem) {
  .explained { grid-column: 1 / -1; flex-basis: 100%; width: auto }
}

/* A heading, with a remark or some controls at its far end. */
.heading { display: flex; flex-wrap: wrap; align-items: center; gap: 0.4rem 0.75rem; min-height: 2.25rem; margin-bottom: 0.5rem }
.heading > :first-child { margin-inline-end: auto }

.page-width { max-width: 84rem; margin-inline: auto; padding-inline: clamp(0.75rem, 2vw, 1.5rem) }

.bar { position: sticky; top: 0; z-index: 2; background: var(--sheet); border-bottom: 1px solid var(--rule); box-shadow: 0 2px 6px #5a3c1a14 }
.bar > div { display: flex; flex-wrap: wrap; align-items: center; justify-content: space-between; gap: 0 1rem; min-height: 3.4rem }
.bar [role=tablist] { flex: 1; align-self: stretch; margin: 0; border: 0; box-shadow: none }
.bar [role=tab] { height: auto; min-height: 2.5rem; font: 1rem var(--font-heading) }
[role=tabpanel] { display: grid; grid-template-columns: minmax(0, 1fr); gap: 1.25rem; margin: 0; padding: 0 }
html { scroll-padding-top: 7rem }

main { display: grid; grid-template-columns: minmax(0, 1fr) 23rem; align-items: start; gap: 1.75rem; padding-block: 1rem 3rem }

@media (width < 60rem) {
  /* The buyers go between the orders and the molds, so that they aren't missed. */
  main { grid-template-columns: minmax(0, 1fr); gap: 1.25rem }
  [role=tabpanel] { display: contents }
  .bench { order: 1 }

  .bar > div { padding-top: 0.4rem }
  .bar [role=tablist] { order: 1; flex-basis: 100% }
  .bar [role=tab] { font-size: 0.875rem }
}

