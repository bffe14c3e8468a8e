.finder { max-width: 26rem; }
