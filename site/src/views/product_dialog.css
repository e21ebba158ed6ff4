.details { display: flex; flex-wrap: wrap; align-items: center; gap: 1.25rem }
.stage { flex: 3 1 16rem; display: grid; justify-items: center; gap: 0.75rem; padding: 1rem; background: radial-gradient(#fffdf8, var(--paper) 75%); border-radius: var(--radius) }
.parts { flex: 2 1 13rem; display: grid; gap: 0.5rem }
li { display: grid; grid-template-columns: 2.4rem 1fr auto; align-items: center; gap: 0.6rem; margin: 0; line-height: 1.2 }
small { display: block }
.total { grid-template-columns: 1fr auto; padding-top: 0.5rem; border-top: 1px solid var(--rule); font-weight: bold }
