.form-sheet {
  --background: var(--card);
  padding: clamp(1rem, 4vw, 2.75rem);
  border-top: 6px solid var(--primary);
  background: var(--card);
  box-shadow: 0 0 0 1px var(--border), 0 12px 32px -16px #0005;
}

header { display: flex; flex-wrap: wrap; align-items: center; gap: 1rem; }
hgroup { flex: 1 1 14rem; }
.crest { display: flex; font-size: 3rem; }
h2 { font-size: 1.6rem; }
h3 { margin: 1.75rem 0 0.6rem; font-family: var(--font-heading); font-size: 1.1rem; break-after: avoid; }
small { display: block; color: var(--muted-foreground); }

.boxes { display: grid; grid-template-columns: repeat(auto-fit, minmax(11rem, 1fr)); gap: 0.5rem; margin: 0; }
.boxes div { display: block; padding: 0.5rem 0.75rem; border: 1px solid var(--border); }
.boxes dt { color: var(--muted-foreground); font-size: 0.78rem; }
.boxes dd { min-height: 1lh; margin: 0; font-size: 1.05rem; overflow-wrap: anywhere; }
.boxes .claimed { border-color: var(--primary); background: var(--tint); font-weight: 600; }

.signature { display: flex; gap: 2rem; margin-top: 3.5rem; color: var(--muted-foreground); font-size: 0.78rem; }
.signature span { flex: 1; padding-top: 0.25rem; border-top: 1px solid; }

@media print {
  .form-sheet { padding: 1rem 0 0; box-shadow: none; }
}
