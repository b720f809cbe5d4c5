.warm stop { stop-color: var(--warm) }
.cool stop { stop-color: var(--cool) }
.stream polygon { opacity: 0.16 }

.stream polyline {
  fill: none;
  stroke-width: 2.5;
  stroke-linecap: round;
  stroke-dasharray: 55 125;
  opacity: 0.55;
  animation: blow linear infinite;
}

@keyframes blow { to { stroke-dashoffset: -180 } }
@media (prefers-reduced-motion: reduce) { .stream polyline { animation: none } }

.radiator rect { fill: #c2603a; stroke: #7e371f; stroke-width: 1.5 }
.pipes { fill: none; stroke: #7e371f; stroke-width: 7; stroke-linejoin: round }

.doorway { stroke: #35594f; stroke-width: 10 }
.hedge { fill: #6fa06a }
.garden-path { fill: #e4d7b4 }
.hedge, .garden-path { opacity: calc(1 - 0.7 * var(--night)) }
.leaf { fill: #417062 }
.pane { fill: var(--sky-bottom); opacity: 0.7 }
