.contour { fill: none; stroke: var(--contour); stroke-width: calc(1.7px * var(--boost)); stroke-opacity: 0.8 }
.contour.index { stroke-width: calc(3.6px * var(--boost)); stroke-opacity: 0.9 }

.banks { fill: none; stroke: var(--shallows); opacity: 0.75 }
.stream { fill: none; stroke: var(--water); stroke-width: calc(5px * var(--boost)) }
