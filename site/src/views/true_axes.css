circle { fill: #7f9bb3; fill-opacity: 0.55 }
circle.chosen { fill: var(--ice); fill-opacity: 0.95; stroke: var(--well); stroke-width: 0.6 }
.key.chosen { background: var(--ice) }
.key.others { background: #51687d }
