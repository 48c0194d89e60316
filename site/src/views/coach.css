.coach { grid-area: coach; outline: none }
p { color: var(--text); line-height: 1.5 }
p strong { color: white }

header { display: flex; gap: 0.6rem; align-items: center; margin-block: -0.3rem -0.45rem }
header .muted { flex: 1; text-align: end }

.progress { display: flex; gap: 4px }

.progress span {
  flex: 1;
  height: 4px;
  border-radius: 2px;
  background: var(--edge);
  transition: background 0.3s;
}

.progress .reached { background: var(--ice) }

/* Each step has room for the longest text, so that no answer moves in under a second click on Back. */
.instruction { display: grid; gap: 0.4rem; align-content: start; min-height: 10.4rem }

.answers { display: flex; gap: 0.5rem }
.answers button { flex: 1; min-height: 2.6rem; font-weight: 600 }

/* The two answers have the colors of the two candidates that are drawn on the slice and the plot. */
.answers .second { background: var(--amber); color: #2a1a00 }
.answers .second:hover { background: #ffd48f }

footer { display: flex; justify-content: space-between; margin: -0.3rem -0.4rem -0.4rem }

.advice { padding: 0.6rem 0.8rem; border-radius: var(--radius); background: #17364a; color: white }

.instruction .glow { font-size: 0.85rem; line-height: 1.35 }

/* The warning is neither blue nor amber, so that it can't be taken for a hint at the answer. */
.glow.doubtful { padding-left: 0.7rem; border-left: 3px solid #ff7d9c; color: white }

@media (width < 46rem) {
  .coach { --trace-height: 2.4rem; gap: 0.55rem }
  .instruction { min-height: 8rem }
  .instruction p { font-size: 0.9rem; line-height: 1.35 }
  .progress { margin-top: 0.2rem }
}
