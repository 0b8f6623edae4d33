.meter {
  display: grid;
  grid-template-columns: 1.5fr 1fr 1fr 1.2fr;
  gap: 0.6rem 1rem;
  margin: 0;
  padding: 0.6rem 0.9rem;
  border-radius: 8px;
  background: var(--muted);
}

.meter.measured {
  background: var(--selected);
}

dt,
dd {
  margin: 0;
  color: var(--muted-foreground);
  font-size: 0.78rem;
}

dd.warning {
  color: var(--warning);
}

dt + dd {
  color: var(--foreground);
  font-size: 1.15rem;
  font-variant-numeric: tabular-nums;
  font-weight: 600;
}

.link {
  margin-inline-start: 0.6rem;
  font-size: inherit;
}

@media (width < 40rem) {
  .meter { grid-template-columns: 1fr 1fr 1.3fr; gap: 0.5rem }
  .when { grid-column: 1 / -1 }
}
