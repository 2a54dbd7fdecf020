/* It isn't stretched to match the workbench, whose height changes when a tower is selected. */
.stage { --zoom: 1; container-type: inline-size; position: relative; align-self: start; background: #0a1228; overflow: clip; border-radius: 14px; user-select: none }
.layers { position: relative }
.field { position: absolute; inset: 0; width: 100%; will-change: transform; touch-action: none }

.turf { cursor: pointer; outline: none; transition: opacity 0.8s }
.turf rect { fill: #d7ffe90d; stroke: #d7ffe924; stroke-width: 1.5; transition: fill 0.2s }
.turf text { fill: #d7f0e4; opacity: 0.6; font-size: 13px; text-anchor: middle }
.drift { fill: #d7f0e4; opacity: 0.3 }
.turf.sheltered rect { fill: #0a143399; stroke: #8fb4ff55 }
.turf.sheltered text { fill: #b5ceff; opacity: 1 }
.turf:hover rect { stroke: #fffa }
.turf.selected rect { stroke: var(--song); stroke-width: 3 }
.turf:is(:focus-visible, .landing) rect { stroke: white; stroke-width: 4 }

/* The keeper's ring is dashed where a tower would move to. */
.chalk { fill: #7fe3ff26; stroke: var(--chalk); stroke-width: 6; pointer-events: none }
.destination { stroke-dasharray: 16 11 }

.catchment { fill: #ffe6ae; pointer-events: none }
.crag { pointer-events: none }
.tower { cursor: grab }

/* In a storm the land darkens and the builder's marks fade, which leaves the pipes to shine. */
.field { transition: background-color 0.8s }
.stormy .field { background-color: #04081a73 }
.stormy .turf { opacity: 0.4 }

/* A phone leaves out the mainland, so that the plots are large enough for a finger. */
@media (width < 600px) {
  .stage { --zoom: 1.3 }
  .layers { width: calc(100% * var(--zoom)); margin-left: -12% }
  .turf text { font-size: 20px }
}

/* A finger on the picture doesn't scroll, so the picture mustn't fill a phone that's on its side. */
@media (width < 960px) and (height < 600px) {
  .stage { width: min(100%, 140dvh); margin-inline: auto }
}
