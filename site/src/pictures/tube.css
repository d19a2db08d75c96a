.tube { cursor: grab }
.tube:active { cursor: grabbing }

.stand { fill: none; stroke: #5d8d80; stroke-width: 6; stroke-linecap: round }
.terminals { fill: #d9b25f }
.bulb { fill: #3d7569; stroke: var(--pale-mint); stroke-width: 2 }
.electrodes { stroke: #d9b25f; stroke-width: 3.5; stroke-linecap: round }
.spark { fill: var(--pale-mint) }
.lit .bulb { fill: #a678ea; filter: drop-shadow(0 0 12px #cdb0ff) }
.lit .spark { fill: white }
