section:focus { outline: 0; }
p { margin: 0; }
code { font-family: var(--font-numbers); white-space: nowrap; }
.chosen { display: flex; align-items: center; gap: 0.15rem; }
.chosen select { min-width: 0; }
