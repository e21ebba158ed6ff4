.definitions { position: absolute; width: 0; height: 0 }
.pot { display: block; width: 100%; aspect-ratio: 1; overflow: visible }

.detail { stroke: #fffaf0; stroke-width: 1.1; stroke-opacity: 0.92 }
.soft .detail { filter: url(#soft); stroke-opacity: 0.7 }
.blurred .detail { filter: url(#blurred); stroke-opacity: 0.6 }
.blurred .shading { filter: url(#soft) }

.pot-row { display: grid; gap: 0.15rem }
