.record { grid-area: plot; gap: 0.6rem }
.record :global(svg.plot) { max-width: 22rem; margin-inline: auto }
header { display: flex; align-items: baseline; justify-content: space-between }
p { font-size: 0.85rem; line-height: 1.4 }

.goal {
  padding-top: 0.6rem;
  border-top: 1px solid var(--edge);
  font-size: 0.85rem;
  font-weight: 400;
}

footer { display: flex; justify-content: space-between; margin: 0 -0.5rem -0.4rem }

.recorded { fill: var(--snow); stroke: var(--well); stroke-width: 0.8 }
.latest { animation: land 0.9s ease-out }

.candidate-line { stroke: var(--text); stroke-width: 1.4; stroke-dasharray: 4 3 }
.across, .upright { stroke: var(--ice); color: var(--ice) }
.along, .flat { stroke: var(--amber); color: var(--amber) }
.candidate { fill: var(--well); stroke-width: 1.6 }
.candidate.open { fill: currentColor; cursor: pointer }

@keyframes land {
  from { stroke: white; stroke-width: 24; stroke-opacity: 0.6 }
}
