.mat {
  display: block;
  width: 100%;
  background: #24584c;
  touch-action: pan-y pinch-zoom;
  user-select: none;
}

.grid { fill: none; stroke: #ffffff1f }
.flat-sheet { fill: none; stroke: #ffffff66; stroke-dasharray: 4 4 }

.facet { fill: var(--paper); stroke: #5c463a80; stroke-width: 0.6; stroke-linejoin: round }
.facet.back { fill: var(--paper-back) }
.keel { fill: #23303d24 }
.wing { fill: none; stroke: var(--ink); stroke-width: 0.9; stroke-linejoin: round }
.tail { fill: #f0b42999 }

.rising { scale: 0 1; animation: rise 0.22s ease-in }
.falling { animation: fall 0.22s 0.22s ease-out backwards }
@keyframes rise { from { scale: 1 1 } }
@keyframes fall { from { scale: 0 1 } }
@media (prefers-reduced-motion: reduce) { .rising, .falling { animation: none } }

.wing-edge, .tail-edge {
  fill: none;
  stroke: var(--paper-back);
  stroke-width: 3.5;
  stroke-linecap: round;
}

.tail-edge { stroke: #f0b429 }

.clip { cursor: ew-resize }
.clip rect { fill: transparent }
.clip path { fill: none; stroke-linecap: round }
.shade { stroke: #1b2630; stroke-width: 3 }
.wire { stroke: #dfe8ef; stroke-width: 1.4 }

.lift { color: #1668a8 }
.balance { color: var(--ink) }
.lift path, .balance path { fill: currentColor; stroke: currentColor; stroke-width: 1.5 }

text {
  fill: currentColor;
  stroke: var(--paper);
  stroke-width: 3.5;
  stroke-linejoin: round;
  paint-order: stroke;
  font-size: 12px;
  font-weight: 700;
  text-anchor: middle;
}
