.settings { display: grid; gap: 0.7rem; align-content: start; }
.name { display: flex; gap: 0.25rem; }
.name input { flex: 1; min-width: 0; font-weight: 600; }
.pair { display: grid; grid-template-columns: 1fr 1fr; gap: 0.6rem; }
.pair :is(input, select) { width: 100%; min-width: 0; }

fieldset { display: grid; gap: 0; margin: 0; padding: 0; border: 0; }
legend { margin-bottom: 0.2rem; }

.convention {
  display: flex;
  align-items: center;
  gap: 0.55rem;
  padding: 0.28rem 0.5rem;
  border-radius: 8px;
  line-height: 1.3;
  cursor: pointer;
}

.convention:hover { background: var(--muted); }
.convention:has(:checked) { background: color-mix(in oklab, var(--primary) 13%, transparent); }
.convention small { display: block; color: var(--muted-foreground); font-weight: 400; }
.convention code { padding: 0; background: none; color: var(--foreground); font-family: var(--font-numbers); }
