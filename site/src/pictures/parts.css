.bone {
  fill: #fffdf4;
  stroke: #a9795a;
  stroke-width: 1px;
  vector-effect: non-scaling-stroke;
}

.toe, .toe-edge { fill: none; stroke-linecap: round; stroke-linejoin: round }
.toe-edge { stroke: #7c4a33 }
.toe { stroke: var(--skin) }
.flesh-edge { fill: none; stroke: #7c4a33; stroke-width: 1.2 }
.flesh { fill: var(--skin) }
.nails { fill: var(--ink) }
