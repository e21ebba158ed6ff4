.skyline { display: block; width: 100%; overflow: visible }
.hills { fill: #8a5a5e; opacity: 0.55 }
.tree { fill: #3d4a48 }

.planned { fill: #2b2440; opacity: 0.2 }
.built .brick { fill: #9c4a33 }
.built .kiln { fill: #7a382b }
.built .stone { fill: #d6b78f }
.built .timber { fill: #8d5f36 }
.built .roof { fill: #30262e }
.built .lit { fill: #ffd985 }
.built .white { fill: #fff6e3 }
.built .green, .built .teapot { fill: #3f8271 }
.built .gilded .teapot { fill: #f7c548 }

.smoke { fill: #fff6e3; opacity: 0; transform-box: fill-box; transform-origin: center }

@media (prefers-reduced-motion: no-preference) {
  .built .smoke { animation: drift 6s linear infinite }
}

@keyframes drift {
  from { opacity: 0.5; scale: 0.6 }
  to { opacity: 0; scale: 2; translate: 22px -28px }
}
