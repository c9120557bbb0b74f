.stage {
  position: relative;
  container-type: inline-size;
  aspect-ratio: 1000 / 720;
  overflow: hidden;
  border-radius: var(--stage-rounding);
  box-shadow: 0 0 0 1px #ffffff14, 0 20px 60px #0008;
  user-select: none;
}

canvas {
  position: absolute;
  inset: 0;
  width: 100%;
  height: 100%;
}

.aimable {
  cursor: grab;
  touch-action: none;
}

.aimable:active {
  cursor: grabbing;
}
