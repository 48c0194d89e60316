header {
  display: flex;
  flex-wrap: wrap;
  gap: 0.5rem;
  align-items: center;
  justify-content: space-between;
}

p { color: #c5d5e2 }

.fabric-table { --border: var(--edge) }
.fabric-table :global(tr) { --row-background: var(--panel) }
.fabric-table :global(:is(table, th)) { background: var(--panel) }

/* The words wrap, so that no direction is cut short. */
.fabric-table :global(table) { table-layout: auto; min-width: 0 }
.fabric-table :global(td) { white-space: normal; font-variant-numeric: tabular-nums }

/* Where the rows are cards, this keeps the three strengths on one line. */
.fabric-table :global(td) { min-width: 7.5rem }
