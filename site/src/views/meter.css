.meter {
  display: grid;
  grid-template: "swatch name level" "swatch bar bar" / auto 1fr auto;
  gap: 0.2rem 0.75rem;
  align-items: center;
}

.swatch {
  grid-area: swatch;
  width: 2.6rem;
  aspect-ratio: 1;
  border: 2px solid white;
  border-radius: 50%;
}

.name { color: var(--faint) }
.level { font-weight: 600; font-variant-numeric: tabular-nums }
.is-dark { color: var(--ice) }

.bar {
  grid-area: bar;
  height: 0.5rem;
  overflow: hidden;
  border-radius: 1rem;
  background: var(--well);
}

.bar span { display: block; height: 100%; background: var(--snow) }
