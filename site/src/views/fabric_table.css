p { color: var(--text) }

/* The words wrap, so that no direction is cut short. */
.fabric-table :global(td) { white-space: normal; font-variant-numeric: tabular-nums }

/* Where the rows are cards, this keeps the three strengths on one line. */
.fabric-table :global(td) { min-width: 7.5rem }
