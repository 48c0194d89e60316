.debrief { display: grid; grid-template-columns: minmax(0, 1fr); gap: 1.25rem }
header { display: grid; gap: 0.3rem; padding-top: 0.5rem }
header h2 { font-size: clamp(1.8rem, 4vw, 2.6rem); line-height: 1.1 }
.basis { color: var(--faint) }

.cards {
  display: grid;
  grid-template-columns: repeat(auto-fit, minmax(min(100%, 19rem), 1fr));
  gap: 1.25rem;
}

.cards :global(svg) { width: 100%; max-width: 22rem; margin-inline: auto }
.cards :global(p) { color: var(--text) }
.empty { margin-top: 3rem }
