polyline { fill: none; stroke-linecap: round; stroke-linejoin: round }
.halo { stroke: var(--wall); stroke-width: 8; opacity: 0.7 }
.trail { stroke: var(--line); stroke-width: 3 }
.stall { stroke: var(--stall); stroke-width: 9 }

.other { opacity: 0.42 }
.other polyline { stroke: var(--line); stroke-width: 2.5; stroke-dasharray: 1 8 }
.other circle { fill: var(--line) }
