.bar {
  display: flex;
  flex-wrap: wrap;
  align-items: center;
  gap: 0.5rem;
  padding-block: 0.75rem;
}

.wordmark {
  display: flex;
  align-items: center;
  gap: 0.6rem;
  margin-inline-end: auto;
  font: 600 1.1rem var(--font-heading);
}

.wordmark img {
  width: 2rem;
}
