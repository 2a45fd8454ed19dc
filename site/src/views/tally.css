.tally { margin-bottom: -0.4rem; }
.bar { display: flex; gap: 2px; height: 0.55rem; overflow: hidden; border-radius: 1rem; }
.bar:empty { background: var(--border); }
.bar span { min-width: 3px; background: var(--family); transition: flex-grow 0.3s; }

.labels { display: flex; flex-wrap: wrap; align-items: center; gap: 0 0.15rem; min-height: 1.75rem; margin-top: 0.3rem; }
.labels strong { margin-inline-end: 0.6rem; }
.labels button::before { content: ""; width: 0.65rem; height: 0.65rem; border-radius: 3px; background: var(--family); }

[data-status="unassigned"] { --family: var(--unassigned); }
[data-status="held"] { --family: light-dark(#e0a030, #f0b24a); }
[data-status="unreadable"] { --family: var(--destructive); }
[data-status="waiting"] { --family: repeating-linear-gradient(135deg, var(--unassigned) 0 2px, transparent 2px 4px); }
