.casing { fill: var(--pink) }
.chamber, .shaft { fill: #0f3832 }
.shaft.lit { fill: #24755b }
.plate { fill: #7fb5a5 }
.overlay { pointer-events: none }

.glass { fill: #39695e }
.glass.lit { fill: var(--glow) }
.bone-mark { fill: #0a4633; opacity: 0.3 }

.fan { fill: var(--glow); opacity: 0.14 }
.fan-ray, .wedge, .gap-rays circle { vector-effect: non-scaling-stroke }
.fan-ray { stroke: var(--glow); stroke-width: 1.2px; stroke-dasharray: 16 8; stroke-opacity: 0.45 }
.wedge { fill: #ff5c9455; stroke: #ff7ba6; stroke-width: 1.3px }
.gap-mark { fill: #ee3f7c }
.gap-rays circle { fill: none; stroke: white; stroke-width: 1.5px }

@media (prefers-reduced-motion: no-preference) {
  .fan-ray { animation: rise 700ms linear infinite }
}

@keyframes rise { to { stroke-dashoffset: -24 } }
