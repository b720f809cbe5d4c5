.shaft { stroke: var(--line); stroke-width: 3; stroke-dasharray: 7 6 }
.handle { cursor: grab }
.handle circle { fill: #0b6b59; stroke: #fff; stroke-width: 3 }
.handle .reach { fill: #0b6b59; fill-opacity: 0; stroke: none; transition: fill-opacity 0.15s }
.handle:hover .reach { fill-opacity: 0.15 }

.handle path {
  fill: none;
  stroke: #fff;
  stroke-width: 3.5;
  stroke-linecap: round;
  stroke-linejoin: round;
}
