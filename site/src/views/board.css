.board {
  position: relative;
  aspect-ratio: 4 / 3;
  overflow: clip;
  background: var(--paper);
  border-radius: 3px;
  box-shadow: 0 10px 30px -12px rgb(40 30 10 / 0.45);
  user-select: none;
}

/* The frame also hides the edges along which the contours' rings are closed. */
.board::after {
  content: "";
  position: absolute;
  inset: 0;
  border: 2px solid var(--ink);
  border-radius: inherit;
  pointer-events: none;
}

.layers, .layers > :global(:is(svg, canvas)) { position: absolute; inset: 0; width: 100%; height: 100% }

.layers.zoomed { --boost: var(--zoomed-boost) }
.layers > :global(.shading) { transition: opacity 1.2s }

/* On their own layers, her line and the rain can change without the contours being painted again. */
.layers > :global(#map), .overlay { will-change: opacity }

.board:has(:global(#map:focus-visible)) { outline: 3px solid var(--primary); outline-offset: 2px }

.pen-line { fill: none; stroke: var(--ink); stroke-width: calc(6px * var(--boost)) }
.pen-tip { fill: white; stroke: var(--ink); stroke-width: calc(4px * var(--boost)) }
.pen-tip.arrived { fill: var(--ink) }

.target { fill: none; stroke: var(--water); stroke-opacity: 0; stroke-width: 110; cursor: pointer }
.target:hover { stroke-opacity: 0.16 }

.drop path { fill: var(--runoff); stroke: white; stroke-width: 4; scale: var(--boost) }

/* It shrinks after the answer, so as not to hide a wrong turn that's close to it. */
.drop.fallen path { scale: calc(0.6 * var(--boost)) }

.crosshair path { stroke: var(--ink); stroke-width: 5; scale: var(--boost) }
.crosshair .casing { stroke: white; stroke-width: 10 }

/* It's only for the keys. To anyone else, it would look like the old marker. */
:global(#map:not(:focus-visible)) .crosshair:not(.moved) { visibility: hidden }

.wall { fill: white; scale: var(--boost) }
.wall rect { fill: var(--ink); stroke: white; stroke-width: 3 }

.ripple { fill: none; stroke: var(--runoff); stroke-width: 3 }

@media (prefers-reduced-motion: no-preference) {
  .layers { transition: scale 0.3s, translate 0.3s }
  .ripple { animation: ripple 2.2s ease-out infinite }
}

@keyframes ripple {
  from { scale: 0.7 }
  to { scale: calc(2.4 * var(--boost)); opacity: 0 }
}
