/* It's wide enough for a finger's second tap, which lands a little way from the first. */
.shield {
  position: fixed;
  z-index: 4;
  width: 4rem;
  height: 4rem;
  translate: -50% -50%;
  user-select: none;
  touch-action: manipulation;
}
