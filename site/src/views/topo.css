.contour { fill: none; stroke: var(--contour); stroke-width: calc(1.7px * var(--boost)); stroke-opacity: 0.8 }
.contour.index { stroke-width: calc(3.6px * var(--boost)); stroke-opacity: 0.9 }

.banks { fill: none; stroke: var(--shallows); opacity: 0.75 }
.stream { fill: none; stroke: var(--water); stroke-width: calc(5px * var(--boost)) }

text {
  font-size: calc(22px * var(--boost));
  text-anchor: middle;
  dominant-baseline: central;
  paint-order: stroke;
  stroke: var(--paper);
  stroke-width: 7;
  stroke-opacity: 0.85;
}

.height { fill: #74401a; font-weight: 600 }
.summit { fill: var(--ink); font-weight: 600 }
.summit path, .name circle { scale: var(--boost) }

.name circle { fill: var(--water); stroke: white; stroke-width: 3 }
.name .letter { fill: white; stroke: none; font-size: calc(27px * var(--boost)); font-weight: 700 }
.name .title { fill: #14527f; font: italic 700 calc(29px * var(--boost)) var(--font-heading) }
