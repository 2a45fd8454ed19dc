.guide { width: min(32rem, 100vw); }
header { display: flex; align-items: center; justify-content: space-between; }
h2 { margin: 0; }
h3 { margin: 1.1rem 0 0.3rem; }
p { margin: 0.5rem 0; }
dl { display: grid; grid-template-columns: auto 1fr; align-items: center; gap: 0.35rem 1rem; margin: 0.75rem 0; }
dd { display: flex; flex-wrap: wrap; align-items: start; gap: 0.25rem; margin: 0; }
code { font-family: var(--font-numbers); white-space: nowrap; }
.samples { display: flex; flex-wrap: wrap; gap: 0.25rem; }
