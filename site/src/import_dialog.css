dialog.import { width: 42rem; padding-bottom: 0; }
.stack { grid-template-columns: minmax(0, 1fr); }
p, li { overflow-wrap: anywhere; }
p:focus { outline: none; }

footer {
  position: sticky;
  bottom: 0;
  z-index: 5;
  display: flex;
  flex-wrap: wrap;
  justify-content: end;
  gap: 0.5rem;
  padding-block: 0.75rem 1.25rem;
  background: var(--popover);
}
