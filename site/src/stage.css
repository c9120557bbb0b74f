.stage {
  grid-area: stage;
  position: relative;
  container-type: inline-size;
  aspect-ratio: 1000 / 720;
  overflow: hidden;
  border-radius: var(--rounding) var(--rounding) 0 0;
  user-select: none;
}

canvas {
  position: absolute;
  inset: 0;
  width: 100%;
  height: 100%;
}

.aimable {
  cursor: grab;
  touch-action: none;
}

.aimable:active {
  cursor: grabbing;
}
