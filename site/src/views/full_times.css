p {
  margin: 0.6rem 0;
  color: var(--muted-foreground);
  line-height: 1.45;
}

p b {
  color: var(--foreground);
}

span {
  white-space: normal;
}
