.aura, .shadow, .sound { pointer-events: none }
.shadow { fill: #06101a; opacity: 0.35 }
.plinth { fill: #2b3247; stroke: #151b2b }
.plinth-top { fill: #5d6783 }
.bore { fill: #121726; stroke: #fff8; stroke-width: 1.2 }
.bands { fill: none; stroke: #0005; stroke-width: 1.5 }
.mouth { fill: #121726 }
.mouth.sounding { fill: #ffb43c }
.grip { fill: #121726; cursor: ns-resize }
.grip circle { fill: var(--song); stroke: transparent; stroke-width: 10 }
.pin { fill: var(--pin); stroke: #0b1326; stroke-width: 1.2; stroke-linejoin: round }
.needle { stroke: white; stroke-width: 2 }
.rock { fill: #4a556e }
.rock.lit { fill: #727e98 }
.rock.unlit { fill: #323a51 }

text { text-anchor: middle; font-weight: 700 }
.base-note { font-size: 13px; fill: #e9eefb }

.sound { color: var(--song) }
.sound.howl { color: var(--howl) }
.sound text { font-size: 20px; fill: currentColor; stroke: #0b1326; stroke-width: 4; paint-order: stroke }
.ring { fill: none; stroke: currentColor; opacity: 0 }

@media (prefers-reduced-motion: no-preference) {
  .ring { animation: ring 1.5s ease-out infinite }
  .sound text { animation: rise 0.3s ease-out }
  .howl text { animation: shudder 0.12s 6 alternate }
}

@keyframes ring { from { opacity: 0.9 } to { opacity: 0; translate: 0 -30px; scale: 3.4 } }
@keyframes rise { from { translate: 0 12px; opacity: 0.3 } }
@keyframes shudder { from { rotate: -9deg } to { rotate: 9deg } }
