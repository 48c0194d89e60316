.marked-reading { color: var(--verdict) }
path { fill: none; stroke: currentColor; stroke-dasharray: 2 2 }
.truth { fill: none; stroke: currentColor }
.answer { fill: currentColor }

/* The size is set in numbering.stet, which works out from it which numbers would overlap. */
text {
  font-weight: 600;
  text-anchor: middle;
  stroke: var(--well);
  stroke-width: 2;
  paint-order: stroke;
}

.finding { padding-left: 0.7rem; border-left: 3px solid var(--verdict) }
