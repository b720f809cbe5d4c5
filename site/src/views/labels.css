.labels { pointer-events: none }
.leader { stroke: var(--line); stroke-width: 0.07em; opacity: 0.6 }
text { font-weight: 700; text-anchor: middle; dominant-baseline: central }

.pin circle { r: 0.75em; fill: var(--slowing) }
.pin text { fill: #fff }
.stall-label { fill: var(--stall); stroke: var(--wall); stroke-width: 0.26em; paint-order: stroke }
