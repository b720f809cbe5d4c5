polyline { fill: none; stroke-linecap: round; stroke-linejoin: round }
.halo { stroke: var(--wall); stroke-width: 8; opacity: 0.7 }
.trail { stroke: var(--line); stroke-width: 3 }
.stall { stroke: var(--stall); stroke-width: 9 }

.other { opacity: 0.42 }
.other polyline { stroke: var(--line); stroke-width: 2.5; stroke-dasharray: 1 8 }
.other circle { fill: var(--line) }

.slowing { stroke: var(--slowing); stroke-width: 6 }
text { font-size: var(--hall-text); font-weight: 700; text-anchor: middle; dominant-baseline: central }
.pin circle { r: calc(var(--hall-text) * 0.75); fill: var(--slowing) }
.pin text { fill: #fff }
.stall-label { fill: var(--stall); stroke: var(--wall); stroke-width: 5; paint-order: stroke }
