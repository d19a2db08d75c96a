.upper { fill: none; stroke: var(--leather); stroke-width: 7 }
.insole { fill: var(--cream) }
.leather { fill: var(--leather) }
.sock { fill: white }
.laces, .seam { fill: none; stroke: var(--cream); stroke-linecap: round; stroke-linejoin: round }
.laces { stroke-width: 1.8 }
.seam { stroke-width: 0.7; stroke-dasharray: 2 2 }
