.scenery { display: block; width: 100% }

.stars { stroke: #dfe8ff; stroke-width: 1.6; stroke-linecap: round; opacity: 0.55 }
.moon { fill: #f1f0e2 }
.aurora { shape-rendering: crispEdges }
.clouds { fill: #36456f; fill-opacity: 0.7 }
.swell { fill: none; stroke: #9dbde0; stroke-width: 1.2; stroke-linecap: round; opacity: 0.2 }

.whitewash { fill: #a9b4c9 }
.stripe { fill: #94484d }
.slate { fill: #151f35 }
.lamp { fill: #ffd98a }

.surf { fill: none; stroke: #bcd8ee; stroke-width: 9; stroke-linejoin: round; opacity: 0.4 }
.surf.outer { stroke-width: 30; opacity: 0.1 }
.face { fill: currentColor; stroke: currentColor; stroke-width: 0.6; stroke-linejoin: round }
.face.lit { color: #566179 }
.face.dim { color: #3d475e }
.face.unlit { color: #2a3247 }
.overhang { fill: #172b2d }
.rim { stroke: #6d9888; stroke-width: 2.5; stroke-linejoin: round }
.tufts { fill: none; stroke: #a9d2b4; stroke-linecap: round; opacity: 0.2 }

@media (prefers-reduced-motion: no-preference) {
  .clouds { animation: drift 40s ease-in-out infinite alternate }
  .swell { animation: swell 6s ease-in-out infinite }
  .aurora { animation: kindle 2s }
  .aurora rect { animation: shimmer 2.4s ease-in-out infinite alternate }
  .beam { animation: sweep 4s ease-in-out infinite alternate }
}

@keyframes drift { to { translate: 90px 0 } }
@keyframes kindle { from { opacity: 0 } }
@keyframes shimmer { from { opacity: 0.25 } to { opacity: 0.85 } }
@keyframes sweep { to { scale: 0.1 1.6 } }
@keyframes swell {
  from { opacity: 0; translate: -8px 2px }
  50% { opacity: 0.32 }
  to { opacity: 0; translate: 8px -2px }
}
