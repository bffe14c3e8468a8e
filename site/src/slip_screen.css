.checks { display: grid; gap: 0.9rem; margin: 0; padding: 0; list-style: none; }
.checks li { display: flex; gap: 0.75rem; margin: 0; }
.checks p { margin: 0; }
.mark { font-size: 1.1rem; line-height: 1.2; }
.check-passed .mark { color: var(--eligible); }
.check-caution .mark { color: var(--too-recent); }
.check-failed .mark { color: var(--unsupported); }
@media print { .checks li.screen-only { display: none; } }

.working { display: flex; flex-direction: column; gap: 0.5rem; margin: 0; font-variant-numeric: tabular-nums; }
.working div { display: flex; justify-content: space-between; align-items: baseline; gap: 1rem; }
.working dd { margin: 0; white-space: nowrap; }
.result { padding-block: 0.5rem; border-top: 1px solid; border-bottom: 3px double; }
.result dd { color: var(--primary-text); font-size: 1.25rem; font-weight: 600; }
.void dd { color: var(--muted-foreground); text-decoration: line-through; }
