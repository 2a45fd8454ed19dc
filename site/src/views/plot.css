.heading { display: flex; align-items: center; gap: 0.5rem; }
.heading input { width: 5.5rem; text-align: end; }

.key {
  display: flex;
  flex-wrap: wrap;
  justify-content: center;
  gap: 0.1rem 0.8rem;
  margin: 0;
  padding: 0;
  color: var(--muted-foreground);
  font-size: 0.78rem;
}

.key li { display: flex; align-items: center; gap: 0.25rem; margin: 0; }
.key svg { width: 14px; height: 14px; fill: none; stroke-width: 1.5; }

.sliders {
  display: grid;
  grid-template-columns: repeat(auto-fit, minmax(12rem, 1fr));
  gap: 0.6rem 1.5rem;
  margin-top: 0.8rem;
  padding-top: 0.8rem;
  border-top: 1px solid var(--border);
}

.sliders span { display: flex; justify-content: space-between; }
.sliders input { width: 100%; }
.sliders p { align-self: center; margin: 0; color: var(--muted-foreground); font-size: 0.85rem; }
