.weather { position: absolute; inset: 0; width: 100%; height: 100%; overflow: visible; pointer-events: none; will-change: transform }
.streaks path { fill: none; stroke: #e4f0ff; stroke-width: 2; stroke-linecap: round; opacity: 0.2 }

/* It lies over the picture's bottom 96 units of 960 across, which no tower reaches. If it needs
   more room than that, it grows downward. */
.vane {
  position: relative;
  display: flex;
  flex-direction: row-reverse;
  align-items: center;
  gap: 10px;
  width: 100%;
  aspect-ratio: calc(10 / var(--zoom));
  margin-top: calc(-10% * var(--zoom));
  padding-inline: 14px;
  background: linear-gradient(transparent, #0a1228cc);
  pointer-events: none;
}
.vane p { display: grid; text-align: right; line-height: 1.3; text-shadow: 0 1px 6px #0a1228 }
.vane span { color: var(--song) }

.compass { width: clamp(40px, 8% * var(--zoom), 62px) }
.compass circle { fill: #0a1228aa; stroke: #8395c066 }
.compass text { fill: #c3cfe8; font-size: 9px; text-anchor: middle }
.needle { fill: var(--song) }

@media (width < 600px) {
  .vane { padding-inline: 6px; font-size: 0.8rem }
}

@media (prefers-reduced-motion: no-preference) {
  .veering { transition: rotate 0.25s ease-out }
  .streaks path { animation: blow calc(70s / (var(--knots) + 8)) linear infinite }
}

@keyframes blow {
  from { translate: 0 -320px; opacity: 0 }
  50% { opacity: 0.4 }
  to { translate: 0 320px; opacity: 0 }
}
