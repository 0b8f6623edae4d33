.plot {
  position: relative;
  display: flow-root;
  margin-left: var(--axis);
  cursor: grab;
  touch-action: pan-y;
  user-select: none;
}

.plot:active {
  cursor: grabbing;
}
