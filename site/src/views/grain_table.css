header {
  display: flex;
  flex-wrap: wrap;
  gap: 0.5rem;
  align-items: center;
  justify-content: space-between;
}

.grains { --border: var(--edge) }
.grains :global(tr) { --row-background: var(--panel) }
.grains :global(:is(table, th)) { background: var(--panel) }
.verdict { color: var(--verdict); font-weight: 600 }
.out-by { color: var(--faint); font-size: 0.85rem; font-weight: 400 }

/* The columns share whatever width there is, and their words wrap, so the table never scrolls sideways. */
.grains :global(table) { table-layout: auto; min-width: 0 }
.grains :global(th button) { height: auto; min-height: 2rem; text-align: inherit }
.grains :global(th button), .verdict, .out-by { white-space: normal }

/* The table's usual gap after a column of numbers would squeeze the verdict onto three lines. */
.grains :global(tr > :nth-child(2)) { padding-inline-start: 0.75rem }
