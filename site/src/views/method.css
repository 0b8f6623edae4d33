.method p {
  margin: 0.6rem 0 0;
  color: var(--muted-foreground);
  line-height: 1.45;
}

b {
  color: var(--foreground);
}
