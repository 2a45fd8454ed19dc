/* Each result is placed beside its line, so the field and the results share one line height. */
.ledger {
  --line-height: 1.25rem;
  --top: 0.5rem;
  display: flex;
  flex-direction: column;
  min-height: 24rem;
  overflow: hidden;
  border: 1px solid var(--input);
  border-radius: 8px;
  background: var(--paper);
}

.ledger:focus-within { outline: 2px solid var(--ring); outline-offset: -1px; }
.headings, .sheet { display: grid; grid-template-columns: minmax(0, 1fr) 9.25rem; scrollbar-gutter: stable; }
.sheet { --code-min-height: 100cqh; flex: 1; overflow-y: auto; container-type: size; }
.sheet :global(.viewer-frame) { border: 0; border-radius: 0; box-shadow: none; }
.sheet :global(.viewer-frame *) { line-height: var(--line-height); }
.sheet :global(.viewer-frame), .sheet :global(.viewer-frame *) { outline: 0; }

.headings {
  flex: none;
  overflow: hidden;
  border-bottom: 1px solid var(--border);
  color: var(--muted-foreground);
  font-size: 0.78rem;
}

.headings span { padding: 0.35rem 0.6rem; }

.results {
  position: relative;
  margin: 0;
  padding: 0;
  border-left: 1px solid var(--border);
  font: 0.8125rem/var(--line-height) var(--font-numbers);
  list-style: none;
}

.results li {
  position: absolute;
  inset: calc(var(--top) + (var(--line) - 1) * var(--line-height)) 0 auto;
  display: flex;
  align-items: center;
  justify-content: space-between;
  height: var(--line-height);
  margin: 0;
  padding: 0 0.4rem 0 0.6rem;
  white-space: nowrap;
  scroll-margin: 3rem;
}

/* The highlight reaches back across the text, to the start of the line. */
.revealed::before {
  content: "";
  position: absolute;
  inset: 0 0 0 auto;
  width: 100cqw;
  background: color-mix(in oklab, var(--held) 22%, transparent);
  pointer-events: none;
}

.held { color: var(--held); }

@media (max-width: 42rem) {
  .headings, .sheet { grid-template-columns: minmax(0, 1fr) 8.6rem; }
}
