path, circle { pointer-events: none; stroke-linecap: round; vector-effect: non-scaling-stroke }

.cross { fill: #8b55dd; stroke: white; stroke-width: 1.2px }
.halo { fill: none; stroke: var(--night); stroke-width: 4.5px }
.line { fill: none; stroke: var(--gold); stroke-width: 2.5px }
circle { stroke: var(--night); stroke-width: 1.5px }
.at-bone { fill: white }
.at-shadow { fill: var(--gold) }
