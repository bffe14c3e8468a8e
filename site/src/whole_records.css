.example-notice {
  display: flex;
  justify-content: space-between;
  align-items: center;
  gap: 1rem;
  padding: 0.4rem 0.4rem 0.4rem 1rem;
  border: 1px dashed var(--input);
  border-radius: 8px;
  color: var(--muted-foreground);
}

.example-notice button { flex: none; }

/* It stays in view, since the change that failed may have been made far down a screen. */
.unsaved { position: sticky; top: 0.5rem; z-index: 10; flex-wrap: wrap; align-items: center; }
.unsaved p { flex: 1 1 16rem; max-width: none; margin: 0; }

@media print {
  .example-notice { display: none; }
}
