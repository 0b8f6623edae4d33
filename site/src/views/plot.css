.plot {
  position: relative;
  display: flow-root;
  margin-left: var(--axis);
  cursor: grab;
  touch-action: pan-y;
  user-select: none;
}

.plot:active {
  cursor: grabbing;
}

.plot.measuring {
  cursor: col-resize;
}

.keys {
  display: none;
  position: absolute;
  z-index: 2;
  inset: 0 0 auto auto;
  margin: 0;
  padding-inline: 0.4rem;
  background: var(--card);
  color: var(--muted-foreground);
  font-size: 0.78rem;
  pointer-events: none;
}

.plot:focus-visible .keys {
  display: block;
}

.ruler {
  position: absolute;
  inset-block: 1.35rem 0;
  border-inline: 1.5px solid var(--ring);
  background: color-mix(in srgb, var(--primary) 16%, transparent);
}
