.chosen-name {
  margin-inline-start: 0.2rem;
  padding: 0.1rem 0.45rem;
  border-radius: 6px;
  background: color-mix(in oklab, var(--primary) 13%, transparent);
  font: 600 0.9rem var(--font-sans);
  vertical-align: 0.1em;
  white-space: nowrap;
}
