.notebook {
  display: grid;
  grid-template-columns: 15rem minmax(0, 1fr);
  gap: 1.1rem;
  margin-top: 0.9rem;
}

.pending {
  display: inline-block;
  width: 0.5rem;
  height: 0.5rem;
  margin-inline-start: 0.15rem;
  border-radius: 50%;
  background: var(--held);
}

@media (max-width: 42rem) {
  .notebook { grid-template-columns: minmax(0, 1fr); }
}
