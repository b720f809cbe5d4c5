.chart {
  display: block;
  width: 100%;
  cursor: ew-resize;
  touch-action: pan-y pinch-zoom;
  user-select: none;
}


text { fill: var(--faded); font-size: 12px }
.title { fill: var(--ink); font-weight: 700 }
.level { text-anchor: end }
.second { text-anchor: middle }
.rule { stroke: var(--rule) }
.limit { stroke: var(--stall); stroke-dasharray: 5 4 }
.limit-label { fill: var(--stall); font-weight: 700 }

polyline {
  fill: none;
  stroke: var(--ink);
  stroke-width: 1.8;
  stroke-linejoin: round;
  stroke-linecap: round;
}

.slowing { stroke: var(--slowing); stroke-width: 3.5 }
.stall-band { fill: var(--stall); opacity: 0.15 }
.cursor { stroke: var(--ink); opacity: 0.6 }

.pin circle { fill: var(--slowing) }
.pin text { fill: #fff; font-weight: 700; text-anchor: middle }

@media (max-width: 40rem) { text { font-size: 15px } }
