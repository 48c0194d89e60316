.plot { display: block; width: 100%; user-select: none }
.paper { fill: var(--well); stroke: #5b7b96; stroke-width: 1 }
.grid { fill: none; stroke: var(--edge); stroke-width: 0.6 }
.notch { fill: var(--ice) }
text { fill: var(--faint); font-size: 8px; text-anchor: middle }
.lean { font-size: 7px }
