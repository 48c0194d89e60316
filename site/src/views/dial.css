.dial { display: grid; gap: 0.35rem }
.readout { display: flex; gap: 0.25rem; align-items: center }
.readout span { flex: 1; font-weight: 600 }
output { width: 3.2rem; font-variant-numeric: tabular-nums; text-align: center }
input { width: 100%; margin: 0 }
.chart { display: grid; align-items: center }
.chart > :global(*) { grid-area: 1 / 1 }
small { color: var(--faint); text-align: center }
