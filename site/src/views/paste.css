.paste {
  width: min(40rem, 100vw - 1.5rem);
  max-width: none;
}

textarea {
  height: 10rem;
  font: 0.85rem/1.5 ui-monospace, monospace;
  white-space: pre;
  field-sizing: fixed;
}

.attachment {
  display: flex;
  align-items: center;
  justify-content: space-between;
  margin: 0;
  padding: 0.6rem 0.9rem;
  border-radius: var(--radius);
  background: var(--secondary);
  overflow-wrap: anywhere;
}

.preview p,
.preview ul {
  margin-block: 0.25rem;
}

.found {
  font-weight: 600;
}
