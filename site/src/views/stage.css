.stage {
  grid-area: stage;
  justify-self: center;
  width: min(100%, max(20rem, 100dvh - 7.5rem));
}

svg {
  display: block;
  width: 100%;
  overflow: visible;
  outline: none;
  user-select: none;
  touch-action: none;
  cursor: grab;
}

svg:active { cursor: grabbing }
:is(.testing, .sloping) svg { cursor: ew-resize }
.deciding svg { cursor: default }

.housing { fill: #03070b; stroke: var(--edge); stroke-width: 2 }
.filters { fill: var(--faint) }
.ring-side { fill: #35516a }
.ring { fill: #16283a; stroke: #4b6b86; stroke-width: 1.5 }
.ticks { stroke: #7f9bb3 }
.notch { fill: var(--ice) }
text { fill: #b4c8d9; font-size: 12px; text-anchor: middle }

.grain { stroke: #222c37; stroke-width: 1; stroke-linejoin: round }
:is(.exploring, .darkening) svg:not(:active) .grain { cursor: pointer }

.highlight {
  fill: none;
  stroke: white;
  stroke-width: 2.5;
  stroke-linejoin: round;
  pointer-events: none;
}

.highlight .shadow { stroke: black; stroke-width: 6 }
.locator { stroke-width: 1.5; animation: close-in 0.5s ease-out }
.highlight .locator.shadow { stroke-width: 4 }

@keyframes close-in {
  from { scale: 3.5; opacity: 0 }
}

.needle { stroke-width: 4; stroke-linecap: round }
.highlight .needle.shadow { stroke-width: 9 }
.across { stroke: var(--ice) }
.along { stroke: var(--amber) }

.measured { fill: white; stroke: black; stroke-width: 1.5; pointer-events: none }

@media (width < 46rem) {
  .stage { width: 100% }
  svg { max-width: max(15rem, 44svh); margin-inline: auto }
}

/* On a phone the coach is under the stage, which has to stay in sight during a measurement. */
@media (width < 46rem) and (height >= 28rem) {
  .stage:not(.exploring) {
    position: sticky;
    top: 0;
    z-index: 1;
    border-radius: 14px;
    background: var(--night);
  }
}

/* In a shorter window, a stage that was pinned over the coach would leave no room to see it. */
@media (width < 46rem) and (height < 28rem) {
  svg { max-width: 100svh }
}

/* If there's room, it goes beside the coach, where it can be pinned without covering anything. */
@media (28rem <= width < 46rem) and (height < 28rem) {
  .stage { position: sticky; top: 0 }
}
