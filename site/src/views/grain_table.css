.verdict { color: var(--verdict); font-weight: 600 }
.out-by { color: var(--faint); font-size: 0.85rem; font-weight: 400 }

/* The words wrap, so that the columns can be narrow. */
.grains :global(th button) { height: auto; min-height: 2rem; text-align: inherit }
.grains :global(th button), .verdict, .out-by { white-space: normal }

/* The table's usual gap after a column of numbers would squeeze the verdict onto three lines. */
.grains :global(tr > :nth-child(2)) { padding-inline-start: 0.75rem }
