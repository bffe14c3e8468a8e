.flag { width: 1.35em; height: 0.9em; flex: none; border-radius: 2px; box-shadow: 0 0 0 1px var(--border); }
