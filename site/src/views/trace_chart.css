/* The margins are half of the slider's thumb, so that the cursor stays right above it. */
.trace {
  width: calc(100% - 1rem);
  height: var(--trace-height, 4.5rem);
  margin-inline: 0.5rem;
  border-radius: 4px;
  background: #1a2e41;
}

path { stroke-width: 1.6 }
.cursor { stroke: white; stroke-width: 1.5; vector-effect: non-scaling-stroke }
