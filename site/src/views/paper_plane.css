polygon { stroke: var(--ink); stroke-width: 4.5; stroke-linejoin: round }
.near { fill: var(--paper) }
.far { fill: #d9d2c3 }
.keel { fill: var(--paper-back) }
.tail { fill: #f0b429 }
path { stroke: #5d6b78; stroke-width: 9; stroke-linecap: round }
