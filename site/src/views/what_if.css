.what-if {
  display: grid;
  grid-column: 1 / -1;
  grid-template-columns: repeat(auto-fill, minmax(min(100%, max(26rem, 40%)), 1fr));
  gap: 0.7rem 2.5rem;
}

p {
  margin: 0.5rem 0 0;
}

.lead b {
  display: block;
  font-size: 1.25rem;
}

.verdict,
.link {
  text-align: start;
  white-space: normal;
}
