.fabric-marks { fill: none; stroke: var(--fabric); stroke-width: 1.8; pointer-events: none }
.arc { stroke-width: 5; stroke-opacity: 0.4 }
