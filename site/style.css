@import "stet/look";

@palette { color: #a8481f; gray: warm }

:root {
  --font-heading: "Iowan Old Style", "Palatino Linotype", Palatino, Georgia, "DejaVu Serif", serif;
  --radius: 8px;
  --paper: #f5eddf;
  --sheet: #fffcf5;
  --rule: #dfd1b9;
  --ink: #33261d;
  --faint-ink: #6d5d4e;
  --wood: #b98a55;
  --dark-wood: #86603a;
  --water: #2f73a8;
  --good: #2c6b45;
  --caution: #8f5a08;
  --bad: #ad3524;
}

body { background: var(--paper); color: var(--ink) }
h1, h2, h3 { font-family: var(--font-heading); margin: 0 }
h2 { font-size: 1.2rem }
h3 { font-size: 1rem }
p { margin: 0 }
small { color: var(--faint-ink) }

.bare { list-style: none; margin: 0; padding: 0 }
.good { color: var(--good) }
.caution { color: var(--caution) }
.bad { color: var(--bad) }

/* A heading, with a remark or some controls at its far end. */
.heading { display: flex; flex-wrap: wrap; align-items: center; gap: 0.4rem 0.75rem; min-height: 2.25rem; margin-bottom: 0.5rem }
.heading > :first-child { margin-inline-end: auto }

/* Each body has a glaze of its own. */
.glaze-melon { color: #4f9481 }
.glaze-onion { color: #4a6fb5 }
.glaze-basket { color: #c4882d }
.glaze-tulip { color: #cc5d62 }
.glaze-pear { color: #84973c }
.glaze-column { color: #4b5266 }
.glaze-mermaid { color: #1f8ca3 }
.glaze-pineapple { color: #86508f }
