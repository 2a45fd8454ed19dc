.prompt {
  display: flex;
  align-items: center;
  justify-content: space-between;
  gap: 1rem;
  margin-top: 0.9rem;
  padding: 0.6rem 0.8rem;
  border-radius: 8px;
  background: color-mix(in oklab, var(--held) 13%, transparent);
}

p { margin: 0; }
button { flex: none; }
