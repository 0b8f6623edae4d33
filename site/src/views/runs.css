p {
  margin: 0.2rem 0 0.7rem;
}

.left-out {
  margin: 0.7rem 0 0;
}

.share {
  display: inline-flex;
  align-items: center;
  gap: 0.7rem;
}

.share i {
  width: 20vw;
  max-width: 18rem;
  height: 0.95rem;
  padding: 2px;
  border: 1px solid var(--input);
  border-radius: 4px;
  background: linear-gradient(90deg, var(--charge) var(--share), transparent 0) content-box;
}

@media (width < 40rem) {
  .share i { display: none }
}
