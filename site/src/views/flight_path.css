polyline { fill: none; stroke-linecap: round; stroke-linejoin: round }
.halo { stroke: var(--wall); stroke-width: 8; opacity: 0.7 }
.trail { stroke: var(--line); stroke-width: 3 }
.stall { stroke: var(--stall); stroke-width: 9 }

.other { opacity: 0.42 }
.other polyline { stroke: var(--line); stroke-width: 2.5; stroke-dasharray: 1 8 }
.other circle { fill: var(--line) }

.preview { stroke: var(--hinted); stroke-width: 5; stroke-dasharray: 18 14 }

.slowing { stroke: var(--slowing); stroke-width: 6 }

.bump { stroke: #f0a020; stroke-width: 4; stroke-linecap: round }

.star {
  fill: #f7bc2e;
  stroke: #8a5a00;
  stroke-width: 3;
  paint-order: stroke;
  font-size: 52px;
  font-weight: 700;
  text-anchor: middle;
  dominant-baseline: central;
  animation: pop 0.5s backwards;
}

@keyframes pop { from { scale: 0; translate: 0 80px } 70% { scale: 1.25 } }
@media (prefers-reduced-motion: reduce) { .star { animation: none } }
