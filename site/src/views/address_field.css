.address { display: grid; flex: 1; gap: 0.3rem; min-width: 0; }
input { width: 100%; font-family: var(--font-mono); }
small:empty { display: none; }
