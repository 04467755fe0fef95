.model {
  display: block;
  width: 100%;
  background: linear-gradient(#dce9f0, var(--paper));
  fill-rule: evenodd;
  cursor: grab;
  touch-action: pan-y;
}

.top { stroke: var(--contour); stroke-width: 1.5; stroke-opacity: 0.5 }

polyline { fill: none; stroke-width: calc(6px * var(--boost)) }
.stream { stroke: var(--water) }
.hers { stroke: var(--ink); stroke-width: calc(4px * var(--boost)) }
.casing { stroke: white; stroke-width: calc(11px * var(--boost)) }
.runoff { stroke: var(--runoff) }
.divide { stroke: var(--divide) }
.start { fill: var(--runoff); stroke: white; stroke-width: 4 }
.wrong-turn { fill: none; stroke: var(--wrong); stroke-width: calc(5px * var(--boost)) }

label {
  position: absolute;
  inset: auto auto 0.5rem 0.75rem;
  display: flex;
  align-items: center;
  gap: 0.5rem;
  color: var(--ink);
}

input { width: 7rem }
