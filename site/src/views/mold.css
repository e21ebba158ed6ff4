.picture { display: block; width: 100%; overflow: visible }
.water { fill: #c3d6e2; transition: clip-path 0.6s }
.hollow { color: #a3937c }
.slip { fill: #b9693f; opacity: 0 }
.stream { stroke: #b9693f; stroke-width: 4; stroke-dasharray: 46; stroke-dashoffset: -46 }

.gauges { display: grid; grid-template-columns: 1fr 2.4rem; align-items: center; gap: 0 0.3rem; width: 100%; font-size: 0.7rem; line-height: 1.25; text-align: start }
.gauges svg { width: 100% }
.drop { fill: #ddd0ba; transition: fill 0.6s }
.drop.full { fill: var(--water) }
.is-dry { color: var(--faint-ink) }
.is-damp { color: var(--water) }
.is-wet { color: var(--water); font-weight: bold }
.is-crisp { color: var(--good) }
.is-soft { color: var(--caution) }
.is-blurred { color: var(--bad) }

@media (prefers-reduced-motion: no-preference) {
  .slip { animation: fill-up 1.3s ease-in-out }
  .stream { animation: pour 0.8s linear }
}

@keyframes pour {
  0% { stroke-dashoffset: 46 }
  20%, 80% { stroke-dashoffset: 0 }
}

@keyframes fill-up {
  0%, 10% { opacity: 1; clip-path: inset(100% 0 0 0) }
  55%, 75% { opacity: 1; clip-path: inset(0 0 0 0) }
}
