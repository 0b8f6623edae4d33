.plot {
  position: relative;
  display: flow-root;
  margin-left: var(--axis);
  cursor: grab;
  touch-action: pan-y;
  user-select: none;
}

.plot:active {
  cursor: grabbing;
}

.plot.measuring {
  cursor: col-resize;
}

.ruler {
  position: absolute;
  inset-block: 1.35rem 0;
  border-inline: 1.5px solid var(--ring);
  background: color-mix(in srgb, var(--primary) 16%, transparent);
}
