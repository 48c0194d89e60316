.cell { fill: var(--verdict); stroke: var(--well); stroke-width: 0.7; stroke-linejoin: round }
.skipped { --verdict: var(--edge) }

/* So dark a swatch would be lost on the panel without a rim. */
.key.skipped { outline: 1px solid #51687d }

.thirds {
  display: grid;
  grid-template-columns: auto 1fr auto;
  gap: 0.2rem 0.7rem;
  align-items: center;
  font-size: 0.85rem;
}

.thirds > span { color: var(--faint) }
.bar { position: relative; height: 0.6rem; border-radius: 1rem; background: var(--well) }
.bar span { display: block; height: 100%; border-radius: inherit; background: var(--ice) }

/* This tick is where each bar would end after a perfectly fair pick. */
.bar::after {
  position: absolute;
  inset: -3px auto -3px 33.3%;
  border-left: 2px solid white;
  content: "";
}
