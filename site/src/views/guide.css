.guide { width: 56rem; max-width: calc(100vw - 1.5rem) }
h2 { font: 700 1.5rem var(--font-heading) }
h3 { margin: 0.5rem 0 0.15rem; font: 700 1.15rem var(--font-heading) }

.specimens { display: grid; grid-template-columns: repeat(auto-fit, minmax(9rem, 1fr)); gap: 1rem }

svg { display: block; width: 100%; border-radius: 4px }
path { fill-rule: evenodd; stroke: var(--contour); stroke-width: 2.2 }
polyline { fill: none; stroke: var(--runoff); stroke-width: 5 }
circle { fill: var(--runoff) }
