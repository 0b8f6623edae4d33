figure {
  margin: 0.7rem 0 2rem;
}

figcaption {
  margin-bottom: 0.3rem;
  color: var(--muted-foreground);
  font-size: 0.78rem;
}

.key {
  margin-inline: 0.35rem 0.25rem;
}

.days {
  display: flex;
  height: 4.5rem;
  border-bottom: 1px solid var(--input);
}

.day {
  position: relative;
  display: flex;
  flex: 1;
  align-items: end;
  justify-content: center;
  gap: 2px;
}

.day.partial { background: var(--hatch) }
.day i { width: 0.85rem; border-radius: 2px 2px 0 0 }
.day .into { background: var(--into) }
.day .out { background: var(--out) }

.day span {
  position: absolute;
  top: calc(100% + 0.2rem);
  color: var(--muted-foreground);
  font-size: 0.68rem;
  white-space: nowrap;
}
