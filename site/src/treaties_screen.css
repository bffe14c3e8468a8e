.rate { padding: 0.2rem 0.5rem; margin-inline-end: -0.5rem; border-radius: 1rem; }
.mine { background: var(--tint); color: var(--primary-text); font-weight: 600; }
