section { outline: none }
.advice { margin-block: 0.5rem -0.75rem; color: var(--faint-ink) }
ul { display: grid; grid-template-columns: repeat(auto-fill, minmax(10.6rem, 1fr)); gap: 0.6rem }
li { display: flex; flex-direction: column; gap: 0.45rem; margin: 0; padding: 0.65rem; background: var(--sheet); border: 1px solid var(--rule); border-radius: var(--radius) }
.owned { background: none }
.sample { display: grid; grid-template-columns: minmax(0, 4.6rem) auto; align-items: center; justify-content: start; gap: 0.35rem }
.someday { filter: grayscale(0.8); opacity: 0.4 }
h3 { display: flex; justify-content: space-between }
.gain { margin-top: auto; color: var(--faint-ink); font-size: 0.85rem }

.joints { display: grid; justify-items: start; gap: 2px }
.joint { display: inline-flex; align-items: center; gap: 0.15rem; padding: 0 0.35rem; border: 1px dashed #b5a58d; border-radius: 1rem; color: var(--faint-ink); font-size: 0.72rem; white-space: nowrap }
.matched { background: #e0eed8; border: 1px solid #a9c79b; color: var(--good) }
