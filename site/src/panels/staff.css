svg { display: block; width: 100%; height: 100px }
path { fill: none; stroke: currentColor; stroke-linecap: round; stroke-linejoin: round }
text, .dot { fill: currentColor; font-size: 13px }

.line { opacity: 0.45 }
.clef, .rest { stroke-width: 2.2 }
.stem { stroke-width: 1.4 }
.head { fill: currentColor; stroke: currentColor; stroke-width: 1.7 }
.head.open { fill: none }

.played { color: var(--played) }
.played .halo { fill: #2c9a5a33 }
.missing { color: var(--missing) }
.missing .halo { fill: none; stroke: currentColor; stroke-width: 1.5; stroke-dasharray: 4 3 }
.missing :is(.head, .stem, .dot) { opacity: 0.4 }
.howl { color: var(--howl); translate: 19px 0 }
.cross { stroke-width: 3 }

@media (prefers-reduced-motion: no-preference) {
  .halo, .cross { animation: stamp 0.25s ease-out }
}

@keyframes stamp { from { scale: 2; opacity: 0 } }
