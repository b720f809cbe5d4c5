.case, .board { fill: #6f4528 }
.inside { fill: #35221a }
.top { fill: #8d5c36 }
.target .top { fill: #f6e3ac }
.near { fill: #f0b429 }
.ribbon { fill: var(--ribbon) }
.pointer { animation: bob 1.6s ease-in-out infinite alternate }
@keyframes bob { to { translate: 0 -7px } }

.name { fill: #d8bd98; font: 600 1em var(--font-heading); text-anchor: middle }
.target .name { fill: #fff3cf }

.color-0 { fill: #b5483a }
.color-1 { fill: #d9a441 }
.color-2 { fill: #3f7f73 }
.color-3 { fill: #e6d5b0 }
.color-4 { fill: #47648f }
.color-5 { fill: #8a4f6d }

.cloth { fill: #7d2f3a }
.hem { fill: none; stroke: #e3b85c; stroke-width: 2 }
.fringe { fill: #e3b85c }

.banner text {
  fill: #f3d999;
  font: 600 max(36px, 1em) var(--font-heading);
  letter-spacing: 16px;
  text-anchor: middle;
}

.ladder, .trousers, .shoes, .sleeve { fill: none; stroke-linecap: round; stroke-linejoin: round }
.ladder { stroke: #9a6b41; stroke-width: 7 }
.rung { stroke-width: 5 }
.trousers { stroke: #3b5478; stroke-width: 12 }
.shoes { stroke: #2f2622; stroke-width: 7 }
.sleeve { stroke: #cf9425; stroke-width: 9 }
.sweater { fill: #e5a932 }
.skin { fill: #c98d65 }
.hair { fill: #40281f }

@media (prefers-reduced-motion: reduce) { .pointer { animation: none } }
