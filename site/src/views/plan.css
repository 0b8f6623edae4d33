.entries {
  display: grid;
  gap: 0.4rem;
  margin-top: 0.9rem;
}

label,
.least {
  display: flex;
  align-items: center;
  justify-content: space-between;
  gap: 0.75rem;
}

input,
button {
  flex: none;
  width: 8rem;
}

h3 {
  margin-block: 1rem 0;
  font-size: 1rem;
}

p {
  margin: 0;
}

.least {
  margin-top: 0.4rem;
}
