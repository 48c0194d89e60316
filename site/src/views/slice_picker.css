.picker { display: flex; gap: 0.9rem; align-items: center; max-width: 100% }
select { width: auto; min-width: 0 }
label { display: flex; gap: 0.5rem; align-items: center; color: var(--faint); font-weight: 400 }
input { width: 4.6rem }
select, input { border-color: #4b6b86; background-color: var(--panel); color: white }
