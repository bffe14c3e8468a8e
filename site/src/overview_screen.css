.hero {
  display: grid;
  gap: 1.25rem;
  padding: clamp(1.25rem, 3vw, 2.25rem);
  border-radius: 12px;
  background: linear-gradient(120deg, #0d3b30, #124a3d);
  color: #f6f2e6;
}

h1 { font-size: clamp(1.7rem, 4vw, 2.6rem); font-weight: 400; }
h1 em { color: #8fe8c0; font-style: normal; font-weight: 600; }
.hero p, .legend dt { color: #c3d9cf; }

.fate-reclaimable { --fate: #6fdcab; }
.fate-filed { --fate: #8ab4f4; }
.fate-agreed { --fate: #5c877a; }
.fate-outside_treaty { --fate: #cfd3c6; }
.fate-too_recent { --fate: #f0b74f; }
.fate-unsupported { --fate: #c9a2e8; }
.fate-expired { --fate: #f0836d; }

.bar { display: flex; gap: 2px; overflow: hidden; border-radius: 6px; }
.bar div { flex-basis: 0; min-width: 2px; height: 2rem; background: var(--fate); }

.legend { display: flex; flex-wrap: wrap; gap: 0.9rem 1.75rem; margin: 0; }
.legend div { display: block; padding-inline-start: 0.6rem; border-inline-start: 4px solid var(--fate); }
.legend dt { font-size: 0.8rem; }
.legend dd { margin: 0; font-size: 1.05rem; font-variant-numeric: tabular-nums; }

.concerns div, .concerns small { white-space: normal; }

.steps { display: grid; grid-template-columns: repeat(auto-fit, minmax(14rem, 1fr)); gap: 1rem; }
.step { display: grid; justify-items: start; align-content: start; gap: 0.5rem; color: inherit; text-decoration: none; }
.step h2 { margin: 0; }
.step:hover { border-color: var(--primary); }

@media (width < 40rem) {
  .legend { display: grid; grid-template-columns: 1fr 1fr; column-gap: 0.75rem; }
}
