.scenery { pointer-events: none }

:is(path, rect, circle):not(.backdrop) {
  stroke: var(--ink);
  stroke-width: 1.5px;
  stroke-linecap: round;
  stroke-linejoin: round;
  vector-effect: non-scaling-stroke;
}
