figure { margin: 0; color: var(--muted-foreground); font-size: 0.78rem; }
.plot { position: relative; height: 12rem; margin: 1.5rem 0.25rem 2.25rem 2.5rem; }
.plot > * { position: absolute; }

.level { inset-inline: 0; border-top: 1px solid var(--border); }
.level span { position: absolute; right: calc(100% + 0.5rem); translate: 0 -50%; }
.tick { top: 100%; padding-top: 0.5rem; translate: -50%; }
.tick::before { content: ""; position: absolute; top: 0; left: 50%; height: 0.35rem; border-left: 1px solid; }

.block { bottom: 0; display: flex; flex-direction: column; }
.old-enough { border-top: 2px solid var(--eligible); background: color-mix(in srgb, var(--eligible) 22%, transparent); }
.recent {
  --stripe: color-mix(in srgb, var(--too-recent) 55%, transparent);
  border-top: 2px solid var(--too-recent);
  background: repeating-linear-gradient(135deg, var(--stripe) 0 2px, transparent 2px 6px);
}
.block .recent { flex: 1; }

.split-line { inset-block: -0.25rem 0; border-left: 1px dashed; }
.split-line span { position: absolute; bottom: 100%; translate: -50%; white-space: nowrap; }

.pin { bottom: 0; border-left: 1px solid var(--pin, currentColor); }
.pin-success, .pin-hue-1 { --pin: var(--eligible); }
.pin-warning { --pin: var(--too-recent); }
.pin-danger { --pin: var(--unsupported); }
.dot { width: 1rem; height: 1rem; border: 2px solid var(--card); border-radius: 50%; background: var(--pin, var(--muted-foreground)); }
.pin .dot { position: absolute; translate: calc(-50% - 0.5px) -50%; transition: scale 0.15s; }
.pin .dot:hover { scale: 1.3; }
.current .dot { z-index: 1; box-shadow: 0 0 0 3px var(--pin, var(--muted-foreground)); }

figcaption { display: flex; flex-wrap: wrap; gap: 0.25rem 1.25rem; font-size: inherit; }
figcaption span { display: flex; align-items: center; gap: 0.4rem; }
figcaption i:not(.dot) { width: 1rem; height: 0.75rem; }

.stretches { color: var(--muted-foreground); font-size: 0.85rem; }
