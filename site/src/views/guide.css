.guide { display: grid; gap: 1.25rem }
header { display: grid; gap: 0.6rem; max-width: 54rem; padding-top: 0.5rem }
header h2 { font-size: clamp(1.8rem, 4vw, 2.6rem); line-height: 1.1 }
h3 { font-family: var(--font-heading); font-size: 1.25rem }
p { color: var(--text) }

ol, .notes {
  display: grid;
  grid-template-columns: repeat(auto-fit, minmax(min(100%, 16rem), 1fr));
  gap: 1.25rem;
  margin: 0;
  padding: 0;
}

.notes { grid-template-columns: repeat(auto-fit, minmax(min(100%, max(20rem, 40%)), 1fr)) }
.keys :global(dl) { display: block; columns: 17rem; column-gap: 2.5rem }
.keys :global(dl > *) { break-inside: avoid }
li { margin: 0; counter-increment: step }
li h3::before { color: var(--ice); content: counter(step) ". " }
