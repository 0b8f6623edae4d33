/* Beside the chart, the panel takes the chart's height and scrolls. */
@media (width >= 62rem) {
  aside { position: relative }
  .scroller { position: absolute; inset: 0; padding: 0.9rem 1.1rem; overflow-y: auto }
}

aside:focus {
  outline: none;
}

p {
  margin: 0.2rem 0 0.5rem;
}

ol {
  margin: 0 -0.5rem;
  padding: 0;
  list-style: none;
}

ol li {
  margin: 0;
  border-top: 1px solid var(--border);
}

ol button {
  display: flex;
  justify-content: space-between;
  width: 100%;
  padding: 0.55rem 0.5rem;
  border-radius: 6px;
  text-align: start;
}

ol button:hover {
  background: var(--selected);
}

ol b,
ol small {
  display: block;
}

ol small {
  color: var(--muted-foreground);
}

.shown {
  color: var(--gauge);
  text-align: end;
}

nav {
  display: flex;
  align-items: center;
  gap: 0.2rem;
  margin: 0 -0.5rem 0.3rem;
}

nav .end {
  margin-inline-start: auto;
}

.story ul {
  margin: 0.5rem 0;
  padding: 0;
  list-style: none;
}

.story li {
  margin-block: 0.4rem;
  padding-inline-start: 0.6rem;
  border-inline-start: 3px solid var(--blackout);
}

.story p,
.story li {
  line-height: 1.4;
}

.cells {
  display: flex;
  flex-wrap: wrap;
  gap: 0.3rem 1.1rem;
  margin-block: 0.6rem;
  font-weight: 600;
}

.cell {
  position: relative;
  display: inline-block;
  width: 2.3rem;
  height: 1.2rem;
  margin-inline-end: 0.55rem;
  padding: 2px;
  border: 1.5px solid;
  border-radius: 4px;
  background: linear-gradient(90deg, currentColor calc(var(--level, 0) * 100%), transparent 0) content-box;
  color: var(--gauge);
  vertical-align: -0.25rem;
}

.cell::after {
  content: "";
  position: absolute;
  inset: 28% -4px 28% 100%;
  background: currentColor;
}

.cell.flat {
  color: var(--blackout);
}

.verdict {
  margin-block: 0.5rem;
}
