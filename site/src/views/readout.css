.cursor {
  position: absolute;
  inset-block: 1.35rem 0;
  border-left: 1px solid var(--foreground);
  opacity: 0.55;
  pointer-events: none;
}

.readout {
  --width: 12.5rem;
  position: absolute;
  z-index: 2;
  top: calc(var(--charge-height) + 1.6rem);
  left: min(var(--at) + 0.75rem, 100% - var(--width));
  width: var(--width);
  padding: 0.55rem 0.7rem;
  border: 1px solid var(--border);
  border-radius: 8px;
  background: color-mix(in srgb, var(--popover) 94%, transparent);
  box-shadow: 0 4px 16px #0003;
  font-size: 0.8rem;
  pointer-events: none;
}

.readout.flipped {
  left: max(var(--at) - 0.75rem - var(--width), -2rem);
}

dl {
  display: grid;
  grid-template-columns: 1fr auto;
  gap: 0.1rem;
  margin: 0.3rem 0 0;
}

dt, dd, p {
  margin: 0;
  font-size: inherit;
}

dd {
  font-variant-numeric: tabular-nums;
  font-weight: 600;
  text-align: right;
}

p {
  margin-top: 0.3rem;
  color: var(--muted-foreground);
  line-height: 1.3;
}
