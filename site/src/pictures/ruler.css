.ruler { pointer-events: none }

rect, path { stroke: #4a3600; stroke-width: 1px; vector-effect: non-scaling-stroke }
rect { fill: #ffe391; fill-opacity: 0.94 }
text { fill: #4a3600; font-size: 9.5px; text-anchor: middle }
.jaws { fill: none; stroke: #c1121f; stroke-width: 2px }
