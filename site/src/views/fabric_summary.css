.fabric-summary { display: grid; gap: 0.4rem; padding-top: 0.6rem; border-top: 1px solid var(--edge) }
header { display: flex; flex-wrap: wrap; gap: 0.4rem; align-items: center; justify-content: space-between }
h3 { font-family: var(--font-heading); font-size: 1.05rem }

/* There's room for the longest result, so that Undo stays under a pointer that presses it again. */
.result { min-height: 5.6em; color: var(--faint); font-size: 0.85rem; line-height: 1.4 }
strong { color: white; font-variant-numeric: tabular-nums }

/* These are the key to the plot's marks. */
.cluster::before { color: var(--fabric); content: "◇ " / "" }
.girdle::before { color: var(--fabric); content: "✕ " / "" }
