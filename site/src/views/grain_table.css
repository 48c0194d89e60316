header {
  display: flex;
  flex-wrap: wrap;
  gap: 0.5rem;
  align-items: center;
  justify-content: space-between;
}

.grains { --border: var(--edge) }
.grains :global(tr) { --row-background: var(--panel) }
.grains :global(:is(table, th)) { background: var(--panel) }
.verdict { color: var(--verdict); font-weight: 600 }
