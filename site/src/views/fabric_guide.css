.fabric-guide, .panels { display: grid; gap: 1.25rem }
.panels { grid-template-columns: repeat(auto-fit, minmax(min(100%, 14rem), 1fr)) }
h2 { padding-top: 0.5rem; font-size: clamp(1.5rem, 3vw, 2rem); line-height: 1.1 }
h3 { font-family: var(--font-heading); font-size: 1.25rem }
p { color: var(--text) }
.example :global(svg) { max-width: 14rem; margin-inline: auto }
circle { fill: var(--snow) }
