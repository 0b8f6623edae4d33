.full-times {
  display: grid;
  grid-template-columns: minmax(0, 1fr);
  gap: 0.6rem;
}

p {
  margin: 0.6rem 0 0;
  color: var(--muted-foreground);
  line-height: 1.45;
}

p b {
  color: var(--foreground);
}

span {
  white-space: normal;
}
