.advice { padding-left: 0.75rem; border-left: 3px solid var(--contour) }

polyline { fill: none; stroke-width: calc(6px * var(--boost)) }
.judged { stroke: var(--ink) }
.unjudged { stroke: var(--ink); stroke-dasharray: calc(16px * var(--boost)) calc(12px * var(--boost)) }
.unjudged-casing { stroke: white; stroke-width: calc(11px * var(--boost)) }
.wrong { stroke: var(--wrong); stroke-width: calc(8px * var(--boost)) }

.wrong-turn { fill: none; stroke: var(--wrong); stroke-width: calc(4.5px * var(--boost)) }
.wrong-turn circle { fill: rgb(255 255 255 / 0.35) }
.wrong-turn path { stroke: var(--runoff) }

.saddle { stroke: var(--divide); stroke-width: calc(4px * var(--boost)); stroke-dasharray: 12 10 }

.tint { fill: var(--runoff); fill-opacity: 0.2 }
.divide { stroke: var(--divide); stroke-width: calc(7px * var(--boost)) }
.divide-casing { stroke: white; stroke-width: calc(12px * var(--boost)) }

.runoff { stroke: var(--runoff); stroke-width: calc(7px * var(--boost)) }
.runoff-casing { stroke: white; stroke-width: calc(12px * var(--boost)) }

@media (prefers-reduced-motion: no-preference) {
  .runoff, .runoff-casing { stroke-dasharray: 1 2; animation: run 1.6s ease-in-out }
}

@keyframes run {
  from { stroke-dashoffset: 1 }
}
