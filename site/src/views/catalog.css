.heading { margin-bottom: -0.75rem }
select { width: auto }
.plates { display: flex; flex-wrap: wrap; gap: 0.75rem }
.plate { min-width: 0; outline: none; padding: 0.75rem; background: var(--sheet); border: 4px double var(--rule) }
h3 { text-align: center; text-transform: uppercase; letter-spacing: 0.2em }
ul { display: grid; grid-template-columns: repeat(auto-fit, minmax(8rem, 1fr)); gap: 0.25rem; margin-top: 0.5rem }

.unfold { display: flex; margin: 0.5rem auto 0.25rem }
li { margin: 0; padding: 4px }

.product { display: grid; justify-items: center; gap: 0.1rem; width: 100%; max-width: 12rem; margin-inline: auto; padding: 0.35rem; border-radius: var(--radius); text-align: center }
.product:hover { background: var(--paper) }
.name { margin-top: 0.3rem; font-family: var(--font-heading) }
.product small { font-size: 0.75rem; line-height: 1.25 }
