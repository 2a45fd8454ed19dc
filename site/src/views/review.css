section:focus { outline: 0; }
p { margin: 0; }
ul { margin: 0.6rem 0 0; padding: 0; list-style: none; }

li {
  display: flex;
  flex-wrap: wrap;
  align-items: center;
  gap: 0.4rem 1rem;
  margin: 0;
  padding: 0.6rem 0;
  border-top: 1px solid var(--border);
}

li:last-child { padding-bottom: 0; }
.about { flex: 1 1 15rem; min-width: 0; overflow-wrap: anywhere; }
.about code { margin-inline-end: 0.6rem; padding: 0; background: none; font: 700 0.95rem var(--font-numbers); }
.about p { font-size: 0.85rem; }
.about p:not(.danger) { color: var(--muted-foreground); }

.choices { display: flex; align-items: center; gap: 0.4rem; }
.choice { justify-content: start; min-width: 7.6rem; height: auto; padding: 0.3rem 0.6rem; line-height: 1.25; text-align: start; }
.choice small { display: block; color: var(--muted-foreground); font-family: var(--font-numbers); }
.choice svg { width: 1.7rem; height: 1.7rem; fill: none; stroke: var(--held); stroke-width: 2; }
