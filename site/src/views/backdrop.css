.wall { fill: var(--wall) }
.trim { fill: var(--trim) }
.alcove { fill: var(--alcove) }
.far-books { fill: var(--trim) }
.arch { fill: none; stroke: var(--trim); stroke-width: 6 }
.window { stroke: var(--trim); stroke-width: 9 }
.glazing { fill: none; stroke: var(--trim); stroke-width: 3 }
.sky-top { stop-color: var(--sky-top) }
.sky-bottom { stop-color: var(--sky-bottom) }
.beam { stop-color: var(--beam) }
.sunbeam { opacity: calc(0.9 - 0.7 * var(--night)) }
.cloud { fill: #fff; opacity: calc(0.7 - 0.7 * var(--night)) }
.night-stars { stroke: #fff; stroke-width: 3.5; stroke-linecap: round; opacity: var(--night) }
.lamp { fill: #fff4d0; stroke: var(--trim); stroke-width: 2 }
.glow { fill: #ffd77e; opacity: calc(0.22 * var(--night)) }

.shell { fill: #2f2622 }
.floorboards { fill: #a06f45 }
.tick { stroke: #bfa98d; stroke-width: 2 }
.meter { fill: #d9c7ad; text-anchor: middle }
