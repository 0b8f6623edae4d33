.summary {
  display: flex;
  flex-wrap: wrap;
  align-items: end;
  gap: 1rem 3rem;
  padding-block: 0.3rem 0.7rem;
}

hgroup {
  flex: 1 1 24rem;
}

h1 {
  font-size: clamp(1.5rem, 2.5vw, 2.1rem);
  font-weight: 500;
  line-height: 1.15;
  text-wrap: balance;
}

hgroup p {
  margin-top: 0.4rem;
  color: var(--muted-foreground);
}

.figures {
  display: grid;
  flex: 1.4 1 36rem;
  grid-template-columns: repeat(4, 1fr);
  gap: 1rem;
  margin: 0;
}

.figures div {
  padding-inline-start: 0.8rem;
  border-inline-start: 1px solid #ffffff26;
}

.figures dt,
.figures dd {
  margin: 0;
  color: var(--muted-foreground);
  font-size: 0.8rem;
  line-height: 1.3;
}

.figures dt + dd {
  color: #ffd27a;
  font: 500 1.55rem/1.4 var(--font-heading);
}

@media (width < 40rem) {
  .figures {
    grid-template-columns: 1fr 1fr;
  }
}
