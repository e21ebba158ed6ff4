.dusk { overflow: hidden; background: linear-gradient(175deg, #2b2b4d 25%, #5d4266 55%, #c4766a 82%, #f0b074); border-bottom: 4px solid #30262e; color: #fff6e3 }
.postcard { padding: 3rem 0.75rem 0; border-radius: var(--radius) }

.masthead { display: flex; flex-wrap: wrap; align-items: end; justify-content: space-between; gap: 0 2.5rem }
.standing { position: relative; display: grid; gap: 0.3rem; padding-block: 0.75rem }
.works { flex: 1 1 18rem; max-width: 43rem }
h1 { font-size: clamp(1.4rem, 3vw, 1.9rem) }
h1 i { color: #f3c58c; font-weight: normal }
#rank { font-size: 0.9rem }

.goals { display: grid; grid-template-columns: 1fr 1fr; gap: 1rem; font-size: 0.82rem }
.track { height: 6px; margin-top: 0.15rem; background: #ffffff38; border-radius: 3px }
.track div { height: 100%; background: #ffd985; border-radius: inherit; transition: width 0.5s }
