.example-notice {
  display: flex;
  justify-content: space-between;
  align-items: center;
  gap: 1rem;
  padding: 0.4rem 0.4rem 0.4rem 1rem;
  border: 1px dashed var(--input);
  border-radius: 8px;
  color: var(--muted-foreground);
}

.example-notice button { flex: none; }

@media print {
  .example-notice { display: none; }
}
