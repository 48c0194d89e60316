@import "stet/look";

@palette { color: #6fd3f2; gray: cool }

/* The page is always dark, as the cold room would be, so that a dim grain can be told from a black one. */
:root {
  color-scheme: dark;
  --font-size: 15px;
  --font-heading: "Iowan Old Style", "Palatino Linotype", Palatino, Georgia, "Liberation Serif", serif;
  --radius: 10px;
  --night: #08121c;
  --panel: #0f1e2c;
  --well: #07101a;
  --edge: #24394d;
  --faint: #93a9bc;
  --text: #c5d5e2;
  --snow: #e8f3fa;
  --ice: #7fdcf7;
  --amber: #ffc266;
  --fabric: #f08cff;
}

.lab {
  --secondary: #21384d;
  --muted: #21384d;
  --accent: #2b4761;
  --muted-foreground: var(--faint);
  min-height: 100dvh;
  padding: 0 max(clamp(0.75rem, 2vw, 1.75rem), 50% - 46rem) 1.25rem;
  background: radial-gradient(ellipse 70% 30rem at 50% 25rem, #142c41, var(--night));
}

h1, h2 { font-family: var(--font-heading) }

/* Every layout here spaces its parts with gaps. */
.lab :is(h1, h2, h3, p, ul) { margin: 0 }

.panel {
  display: grid;
  gap: 0.85rem;
  align-content: start;
  min-width: 0;
  padding: 1.1rem;
  border: 1px solid var(--edge);
  border-radius: 14px;
  background: var(--panel);
}

.panel h2 { font-size: 1.45rem; line-height: 1.15 }

/* A panel that has a heading, a control beside it, and a data table. */
.table-panel { --border: var(--edge) }
.table-panel tr { --row-background: var(--panel) }
.table-panel :is(table, th) { background: var(--panel) }

.table-panel > header {
  display: flex;
  flex-wrap: wrap;
  gap: 0.5rem;
  align-items: center;
  justify-content: space-between;
}

/* The columns share whatever width there is, so the table never scrolls sideways. */
.table-panel table { table-layout: auto; min-width: 0 }

.masthead {
  display: grid;
  grid-template-columns: 1fr auto 1fr;
  gap: 0.5rem 1.5rem;
  align-items: center;
  padding-block: 1rem;
}

.masthead > :last-child { justify-self: end }
.masthead h1 { display: flex; gap: 0.6rem; align-items: center; font-size: 1.5rem }

.lab .alert { margin-bottom: 1rem }

/* This warning stays in sight at the foot of the window, where its coming moves no control. */
.lab .unsaved {
  position: sticky;
  bottom: 0;
  z-index: 3;
  margin: 1rem 0 0;
  padding: 0.4rem 0.7rem;
  background: #3a2c12;
  color: var(--amber);
  line-height: 1.25;
}

html:has(.unsaved) { scroll-padding-bottom: 4.5rem }

/* Each verdict has one color, wherever it's shown. */
.on_target { --verdict: #74e0b4 }
.quarter_turn { --verdict: #ff7d9c }
.wrong_stance { --verdict: #c4a5ff }
.off_target { --verdict: var(--amber) }

.legend {
  display: flex;
  flex-wrap: wrap;
  gap: 0.2rem 1rem;
  justify-content: center;
  padding: 0;
  color: var(--faint);
  font-size: 0.85rem;
}

.legend li { display: flex; gap: 0.4rem; align-items: center; margin: 0 }
.key { width: 0.6rem; height: 0.6rem; border-radius: 50%; background: var(--verdict, var(--snow)) }
.key.hollow { width: 0.8rem; height: 0.8rem; border: 1.5px solid var(--snow); background: none }

.workbench {
  display: grid;
  grid-template: "coach stage plot" auto / 21rem minmax(0, 1fr) 19rem;
  gap: 1.25rem;
  align-items: start;
}

@media (width < 72rem) {
  .workbench { grid-template: "coach stage" auto "plot stage" 1fr / 21rem minmax(0, 1fr) }
}

@media (width < 58rem) {
  .masthead { display: flex; flex-wrap: wrap; justify-content: space-between }
}

@media (width < 46rem) {
  .workbench { display: flex; flex-direction: column; gap: 0.5rem; align-items: stretch }
  .masthead { gap: 0.5rem; padding-block: 0.6rem }
  .masthead h1 { gap: 0.4rem; font-size: 1.05rem }
  .masthead img { width: 20px }
  .masthead [role=tablist] { gap: 0.7rem; font-size: 0.85rem }
  .panel { padding: 0.85rem }
  .panel h2 { font-size: 1.25rem }
  .lab .unsaved { font-size: 0.8rem }
}

@media (28rem <= width < 46rem) and (height < 28rem) {
  .workbench {
    display: grid;
    grid-template: "coach stage" auto "plot plot" auto / minmax(16rem, 1fr) minmax(0, 1fr);
    align-items: start;
  }
}
