.sliders {
  display: grid;
  grid-template-columns: repeat(auto-fit, minmax(12rem, 1fr));
  gap: 0.6rem 1.5rem;
  margin-top: 0.8rem;
  padding-top: 0.8rem;
  border-top: 1px solid var(--border);
}

.sliders span { display: flex; justify-content: space-between; }
.sliders input { width: 100%; }
.sliders p { align-self: center; margin: 0; color: var(--muted-foreground); font-size: 0.85rem; }
