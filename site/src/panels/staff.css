svg { display: block; width: 100%; height: 100px }
path { fill: none; stroke: currentColor; stroke-linecap: round; stroke-linejoin: round }
text, .dot { fill: currentColor; font-size: 13px }

.line { opacity: 0.45 }
.clef, .rest { stroke-width: 2.2 }
.stem { stroke-width: 1.4 }
.head { fill: currentColor; stroke: currentColor; stroke-width: 1.7 }
.head.open { fill: none }
