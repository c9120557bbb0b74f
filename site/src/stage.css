/* The picture stays on the screen, and the rest scrolls under it. It can only move within its own
   part of the grid, so that takes in the ticker's. */
.stage {
  grid-area: stage / stage / ticker;
  align-self: start;
  position: sticky;
  top: 0;
  z-index: 1;
  container-type: inline-size;
  aspect-ratio: 1 / var(--picture-shape);
  overflow: hidden;
  border-radius: var(--rounding) var(--rounding) 0 0;
  user-select: none;
}

canvas {
  position: absolute;
  inset: 0;
  width: 100%;
  height: 100%;
}

.aimable {
  cursor: grab;
  touch-action: none;
}

.aimable:active {
  cursor: grabbing;
}
