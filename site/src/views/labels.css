.labels { pointer-events: none }
.leader { stroke: var(--line); stroke-width: 0.07em; opacity: 0.6 }
text { font-weight: 700; text-anchor: middle; dominant-baseline: central }

.pin circle { r: 0.75em; fill: var(--slowing) }
.pin text { fill: #fff }

/* A tag, so that a launch's number isn't taken for a slowdown's. */
.launch-number rect { x: -0.85em; y: -0.62em; width: 1.7em; height: 1.24em; rx: 0.2em }
.launch-number rect { fill: var(--wall); stroke: var(--line); stroke-width: 0.06em }
.launch-number text { fill: var(--line); font-weight: 400 }

.stall-label { fill: var(--stall); stroke: var(--wall); stroke-width: 0.26em; paint-order: stroke }
