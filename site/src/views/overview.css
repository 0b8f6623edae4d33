.overview {
  --empty: #1d2a5c;
  --half: #2a8a8c;
  --full: #ffdf8e;
  --unsure: #7d8496;
  --dark-hours: #ff4d5e;
  display: grid;
  grid-template-columns: auto minmax(0, 1fr);
  column-gap: 0.4rem;
  color: var(--muted-foreground);
  font-size: 0.72rem;
}

.overview > * { grid-column: 2 }

.carpet {
  position: relative;
  height: 6.5rem;
  overflow: hidden;
  border-radius: 6px;
  background: var(--hatch), #0a0f1c;
  cursor: crosshair;
  touch-action: pan-y;
  user-select: none;
}

.carpet svg {
  display: block;
  width: 100%;
  height: 100%;
  shape-rendering: crispEdges;
}

/* A battery spends most of its time in the top third, so that gets most of the colors. */
.shade {
  --low: color-mix(in oklab, var(--empty), var(--half) calc(min(var(--share) / 0.65, 1) * 100%));
  fill: color-mix(in oklab, var(--low), var(--full) calc(max(var(--share) - 0.65, 0) / 0.35 * 100%));
}

.unsure { fill: var(--unsure); background: var(--unsure) }
.dark-hours { fill: var(--dark-hours); background: var(--dark-hours) }

.frame {
  position: absolute;
  inset-block: 0;
  min-width: 3px;
  outline: 2px solid #fff;
  box-shadow: 0 0 0 100vw #0c122248;
}

.hours {
  display: flex;
  flex-direction: column;
  grid-area: 2 / 1;
  justify-content: space-between;
  line-height: 1;
  text-align: end;
}

.months {
  position: relative;
  height: 1.25rem;
  overflow: hidden;
}

.months span {
  position: absolute;
  padding: 0.2rem 0 0 0.25rem;
  border-left: 1px solid #ffffff40;
  white-space: nowrap;
}

.caption,
.scale {
  display: flex;
  flex-wrap: wrap;
  justify-content: space-between;
  gap: 0.1rem 1rem;
}

.caption {
  margin: 0.3rem 0 0;
  font-size: 0.78rem;
}

.ramp {
  display: inline-block;
  width: 4rem;
  height: 0.55rem;
  margin-inline: 0.35rem;
  border-radius: 2px;
  background: linear-gradient(90deg in oklab, var(--empty), var(--half) 65%, var(--full));
}

.pins {
  position: relative;
  height: 1.85rem;
}

.pins button {
  position: absolute;
  display: grid;
  place-items: center;
  width: 1.5rem;
  height: 1.5rem;
  min-height: 0;
  translate: -50%;
  border-radius: 50%;
  background: #d93446;
  color: #fff;
  font-size: 0.8rem;
  font-weight: 700;
}

.pins button::after {
  content: "";
  position: absolute;
  top: 100%;
  height: 0.35rem;
  border-left: 2px solid #d93446;
}

.pins button:is(:hover, [aria-pressed="true"]) {
  z-index: 1;
  background: #fff;
  color: #c22435;
}

@media (width < 40rem) {
  .months span:nth-child(even) { display: none }
}
