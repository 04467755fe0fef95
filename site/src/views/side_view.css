svg { width: 100%; max-width: 26rem }
.axes { fill: none; stroke: var(--border) }
.water { color: light-dark(var(--runoff), #78b0ff) }
.figure { color: var(--muted-foreground); text-anchor: end }

text { fill: currentColor; font-size: 11.5px }
polyline { fill: none; stroke: currentColor; stroke-width: 2 }
circle { fill: none; stroke: light-dark(var(--wrong), #ff7a70); stroke-width: 2 }
