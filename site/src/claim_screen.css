.stamp {
  display: grid;
  padding: 0.35rem 1rem;
  border: 4px double;
  border-radius: 6px;
  color: var(--filed);
  font: 0.8rem ui-monospace, monospace;
  text-align: center;
  rotate: -6deg;
}

.stamp b { font-size: 1.4rem; letter-spacing: 0.15em; text-transform: uppercase; }

@media screen and (prefers-reduced-motion: no-preference) {
  .stamp { animation: press 0.25s ease-in; }
}

@keyframes press { from { scale: 1.8; opacity: 0; } }
