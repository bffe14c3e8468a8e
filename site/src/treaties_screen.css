.mine { color: var(--primary-text); font-weight: 700; }
