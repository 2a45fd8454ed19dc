.cards { display: grid; grid-template-columns: repeat(auto-fill, minmax(16.5rem, 1fr)); gap: 0.75rem; }

article {
  padding: 0.7rem 0.85rem;
  border: 1px solid var(--border);
  border-radius: 10px;
  background: var(--paper);
}

article:hover { border-color: var(--family); }
h3 { display: flex; align-items: center; gap: 0.5rem; margin: 0; font: 700 0.95rem var(--font-sans); }
h3 small { margin-inline-start: auto; font-weight: 400; white-space: nowrap; }
small { display: block; color: var(--muted-foreground); }
.average { font-family: var(--font-numbers); }
footer { display: flex; align-items: center; justify-content: space-between; gap: 0.5rem; }
p { margin: 0; line-height: 1.3; }
strong { font-size: 1.35rem; font-variant-numeric: tabular-nums; }

svg { display: block; width: 100%; max-width: 22rem; margin: 0.2rem auto; stroke-linejoin: round; }
.lining { fill: var(--muted-foreground); }
.face { fill: var(--muted-foreground); fill-opacity: 0.3; stroke: var(--muted-foreground); }
.slice { fill: var(--family); fill-opacity: 0.1; stroke: var(--family); stroke-opacity: 0.4; }
.slice.middle { fill-opacity: 0.5; stroke-opacity: 1; stroke-width: 2; }
.rib { fill: none; stroke: var(--muted-foreground); stroke-opacity: 0.3; }
.edge { fill: none; stroke: var(--foreground); stroke-opacity: 0.75; stroke-width: 1.2; }
.arrow, text { fill: var(--muted-foreground); }
text { font-size: 10px; }
