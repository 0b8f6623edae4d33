.lane {
  position: relative;
  height: 5rem;
  margin-top: 1.35rem;
}

.lane.tall {
  height: var(--charge-height);
}

.lane-title {
  position: absolute;
  bottom: 100%;
  left: 0;
  color: var(--muted-foreground);
  font-size: 0.75rem;
  font-weight: 600;
}

.rule {
  position: absolute;
  inset-inline: 0;
  border-top: 1px solid color-mix(in srgb, var(--border) 70%, transparent);
}

.rule span {
  position: absolute;
  right: calc(100% + 0.4rem);
  translate: 0 -55%;
  color: var(--muted-foreground);
  font-size: 0.7rem;
  white-space: nowrap;
}

svg {
  position: absolute;
  width: 100%;
  height: 100%;
}

path {
  fill: none;
  stroke-linecap: round;
  stroke-linejoin: round;
  vector-effect: non-scaling-stroke;
}

.charge { stroke: var(--charge); stroke-width: 2 }
.charge-guess { stroke: var(--charge); stroke-width: 2; stroke-dasharray: 1 4.5 }
.charge-area { fill: var(--charge); opacity: 0.1 }
.charge-range { fill: var(--charge); opacity: 0.3 }
.gauge { stroke: var(--gauge); stroke-width: 1.4 }
.replay { stroke: var(--replay); stroke-width: 2; stroke-dasharray: 7 4 }
.fulls { stroke: var(--into); stroke-width: 9 }
.fulls.small { stroke-width: 3.5 }
.limit { stroke: var(--muted-foreground); stroke-dasharray: 3 4; opacity: 0.7 }
.volts { fill: var(--foreground); stroke: var(--foreground); stroke-width: 1.2; opacity: 0.75 }
.volts.range { stroke: none; opacity: 0.25 }
.spikes { stroke: var(--foreground); stroke-width: 8 }
.spike-centers { stroke: var(--card); stroke-width: 5 }
.into { fill: var(--into); opacity: 0.85 }
.out { fill: var(--out); opacity: 0.85 }

.band {
  position: absolute;
  inset-block: 1.35rem 0;
  min-width: 1px;
  font-size: 0.75rem;
  text-align: center;
}

.band span {
  position: absolute;
  z-index: 1;
  top: 1.2rem;
  padding: 0 0.35rem;
  translate: -50%;
  border-radius: 4px;
  background: var(--card);
  white-space: nowrap;
}

.doubt { height: var(--charge-height); background: var(--hatch) }
.gap { background: #8b8f9a30 }
.gap span { top: 30% }
.outage { background: color-mix(in srgb, var(--blackout) 18%, transparent); border-left: 1px solid var(--blackout) }
.outage span { top: 2.6rem; color: var(--blackout) }
