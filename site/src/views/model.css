svg { display: block; width: 100%; max-height: 14rem }
.filter { fill: #7f9bb322; stroke: #5b7b96; stroke-width: 0.8 }
.beam { stroke: #fff3c4; stroke-dasharray: 1 4; stroke-linecap: round; stroke-width: 1.5 }
.plate { stroke: var(--text); stroke-width: 1.2 }
.axis { stroke: white; stroke-linecap: round; stroke-width: 3 }
.axis.shadow { stroke: black; stroke-width: 5.5 }
.axis.hidden { opacity: 0.5 }
