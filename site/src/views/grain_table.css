header { display: flex; flex-wrap: wrap; gap: 0.5rem; align-items: center; justify-content: space-between }
.grains { --background: var(--panel); --card: var(--panel); --border: var(--edge) }
.verdict { color: var(--verdict); font-weight: 600 }
