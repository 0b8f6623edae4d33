.timeline {
  --axis: 2.6rem;
  --charge-height: clamp(11rem, 26vh, 18rem);
}

header,
footer,
.stepper,
.zoomer {
  display: flex;
  align-items: center;
}

header,
footer {
  flex-wrap: wrap;
  justify-content: space-between;
  gap: 0.5rem;
}

footer {
  margin-block: 0.3rem 0.6rem;
}

.alert {
  margin-block: 0.6rem 0.3rem;
}

.stepper h2 {
  margin-inline-start: 0.4rem;
}

.zoomer .segmented {
  margin-inline-end: 0.3rem;
}

.ticks {
  position: relative;
  height: 1.4rem;
  margin-left: var(--axis);
  overflow: hidden;
}

.ticks span {
  position: absolute;
  padding: 0.2rem 0 0 0.25rem;
  border-left: 1px solid var(--input);
  color: var(--muted-foreground);
  font-size: 0.72rem;
  white-space: nowrap;
}

.legend {
  display: flex;
  flex-wrap: wrap;
  gap: 0.1rem 1rem;
  margin: 0;
  padding: 0;
  color: var(--muted-foreground);
  font-size: 0.78rem;
  list-style: none;
}

@media (width < 40rem) {
  .ticks span:nth-child(even) { display: none }
  .zoomer, .zoomer .segmented { flex: 1; margin: 0 }
  .zoomer .segmented button { flex: 1; padding-inline: 0.4rem }
}
