.upper { fill: none; stroke: var(--leather); stroke-width: 7 }
.insole { fill: var(--cream) }
