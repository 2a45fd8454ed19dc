.masthead { display: flex; flex-wrap: wrap; align-items: center; gap: 0.5rem 1rem; margin-bottom: 0.9rem; }
hgroup { flex: 1 1 20rem; }
h1 { font-size: 1.75rem; }
p { margin: 0; color: var(--muted-foreground); }
.buttons { display: flex; flex-wrap: wrap; align-items: center; gap: 0.4rem; }
