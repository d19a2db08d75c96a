.upper { fill: none; stroke: var(--leather); stroke-width: 7; stroke-linejoin: round }
.lining { fill: var(--cream) }
.sole { fill: #8d5a30 }
.gap { fill: var(--deep-mint); opacity: 0.75 }
.flesh-edge { fill: none; stroke: #7c4a33; stroke-width: 1.2 }
.flesh { fill: var(--skin) }
.nail { stroke: white; stroke-width: 1; stroke-linecap: round }
.closed .upper { fill: var(--leather) }
.sock { fill: white }
.laces { stroke: var(--cream); stroke-width: 1.8; stroke-linecap: round }
