.spare { color: var(--ink); font-size: 0.75rem }
.too-worn { color: var(--caution); font-size: 0.75rem; white-space: normal }

.spares { display: grid; gap: 0.5rem; padding-top: 0.6rem; border-top: 1px solid var(--rule); outline: none }
.title, .title p { display: flex; flex-wrap: wrap; align-items: baseline; gap: 0 0.75rem }
.title small { font-size: 0.9rem }

form { display: flex; flex-flow: row wrap; align-items: center; gap: 0 0.6rem; max-width: none; margin: 0 }
input { width: 4.5rem }
form > button { align-self: center }
form > small { margin-block: 0.25rem }
.remark { flex-basis: 100% }

.shelf { display: grid; grid-template-columns: repeat(auto-fill, minmax(2.75rem, 1fr)); gap: 0.3rem; padding: 0.5rem; background: var(--paper); border-radius: var(--radius) }
.casting { font-size: 0.7rem; line-height: 1.2; text-align: center }
.is-soft { color: var(--caution) }
.is-blurred { color: var(--bad) }
.grades { display: flex; flex-wrap: wrap; align-items: center; justify-content: space-between; gap: 0.3rem 1rem }
