.heading { display: flex; align-items: center; gap: 0.5rem; }
.heading input { width: 5.5rem; text-align: end; }

.key {
  display: flex;
  flex-wrap: wrap;
  justify-content: center;
  gap: 0.1rem 0.8rem;
  margin: 0;
  padding: 0;
  color: var(--muted-foreground);
  font-size: 0.78rem;
}

.key li { display: flex; align-items: center; gap: 0.25rem; margin: 0; }
.key svg { width: 14px; height: 14px; fill: none; stroke-width: 1.5; }
