.bone {
  fill: #fffdf4;
  stroke: #a9795a;
  cursor: pointer;
  stroke-width: 1px;
  vector-effect: non-scaling-stroke;
}

.toe, .toe-edge { fill: none; stroke-linecap: round; stroke-linejoin: round }
.toe-edge { stroke: #7c4a33 }
.toe { stroke: var(--skin) }
.flesh-edge { fill: none; stroke: #7c4a33; stroke-width: 1.2 }
.flesh { fill: var(--skin) }
.nails { fill: var(--ink); pointer-events: none }

/* From the side the toes overlap, so the small ones are fainter than the one that's measured. */
.bones-cutaway .lesser { opacity: 0.35 }

/* On the screen each thing is a shadow, and the denser it is, the darker. */
.footprint-screen { opacity: 0.1 }
.footprint-screen path { stroke: #04301f }
.footprint-screen .flesh { fill: #04301f }
.bones-screen .bone { fill: #0a4633b8; stroke: #06332655; stroke-width: 2.5px }
.nails-screen { fill: #01100c }

.bones .bone:hover { stroke: var(--gold); stroke-width: 2.5px; opacity: 1 }
.bones .bone.followed { fill: var(--gold); stroke: #8a5c00; stroke-width: 1.5px; opacity: 1 }
