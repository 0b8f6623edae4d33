.settings {
  width: min(36rem, 100vw - 1.5rem);
  max-width: none;
}

.fields {
  display: grid;
  grid-template-columns: repeat(auto-fill, minmax(8.5rem, 1fr));
  align-items: end;
  gap: 0.75rem;
}

input {
  width: 100%;
  min-width: 0;
}

h3 {
  margin-block: 0.4rem -0.75rem;
}

p {
  margin: 0;
}

textarea {
  height: 5.5rem;
  field-sizing: fixed;
}

.alert {
  overflow-wrap: anywhere;
}

.example {
  white-space: nowrap;
}
