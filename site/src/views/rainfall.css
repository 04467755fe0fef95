.trickles { fill: none; stroke-width: calc(2.6px * var(--boost)); stroke-opacity: 0.75 }
.alder { stroke: #007a87 }
.birch { stroke: #7a3cc0 }
.cedar { stroke: #c2307a }
.dipper { stroke: #3d7a12 }
.drained { stroke: #f05a00; stroke-opacity: 1 }
.lost { stroke: #777; stroke-opacity: 0.45 }

/* A dash starts again with each trickle, so one long dash makes them all run at once. */
@media (prefers-reduced-motion: no-preference) {
  .trickles { animation: pour 2.6s ease-in }
}

@keyframes pour {
  from { stroke-dasharray: 0 2000 }
  to { stroke-dasharray: 500 2000 }
}
