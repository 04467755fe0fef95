/* The board shows the focus instead, since it stays put in the close-up. */
#map { outline: none }
#map.drawing { cursor: crosshair; touch-action: none }
#map.placing { cursor: crosshair }
