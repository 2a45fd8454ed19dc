@import "stet/look";

@palette { color: #24566b; gray: warm }

:root {
  --font-heading: "Iowan Old Style", "Palatino Linotype", Charter, Georgia, serif;
  --font-numbers: ui-monospace, "SF Mono", Menlo, Consolas, "DejaVu Sans Mono", monospace;
  --page: light-dark(#ece8de, #080807);
  --paper: light-dark(#fffefb, #1c1b18);
  --unassigned: light-dark(#8a857b, #8f8a80);
  --held: light-dark(#9a5b00, #f0b24a);
}

html, body { background: var(--page); }

.color-1 { --family: light-dark(#1668b0, #62aef0); }
.color-2 { --family: light-dark(#c2491a, #f48a5a); }
.color-3 { --family: light-dark(#127a5b, #4cc7a0); }
.color-4 { --family: light-dark(#8e44ad, #c792e6); }
.color-5 { --family: light-dark(#86700a, #d9c04a); }
.color-6 { --family: light-dark(#c2306f, #f285b3); }
.color-7 { --family: light-dark(#0c7887, #55cadb); }
.color-8 { --family: light-dark(#6b4a35, #c4a088); }

.panel {
  min-width: 0;
  padding: 1.1rem 1.25rem;
  border: 1px solid var(--border);
  border-radius: 12px;
  background: var(--background);
  scroll-margin-top: 0.75rem;
}

.panel > header { display: flex; flex-wrap: wrap; align-items: center; gap: 0.25rem 0.5rem; margin-bottom: 0.5rem; }
.panel > header h2 { margin: 0 auto 0 0; font-size: 1.25rem; }

.footnote { margin: 0.6rem 0 0; color: var(--muted-foreground); font-size: 0.85rem; }
.caution { margin: 0 0 0.4rem; color: var(--held); }
.written { font-family: var(--font-numbers); }

.page { max-width: 86rem; margin: 0 auto; padding: 1rem 1.5rem 3rem; }
main { display: grid; grid-template-columns: minmax(0, 1fr); gap: 1rem; }

.workbench { display: grid; grid-template-columns: minmax(0, 1fr); gap: 1rem; align-items: start; }

/* On a wide screen, the plot stays in view beside whatever is being worked on. */
@media (min-width: 68rem) {
  .workbench { grid-template: auto auto 1fr / minmax(41rem, 4fr) minmax(0, 3fr); }
  .workbench > .plot { grid-area: 1 / 2 / span 3; }
}

/* The net shrinks in a low window, so that the sliders stay in view with it. */
@media screen and (min-width: 68rem) and (min-height: 42rem) {
  .workbench > .plot { position: sticky; top: 0.75rem; --net-room: calc(100vh - 24.5rem); }
}

/* From here the sliders are two to a row. */
@media screen and (min-width: 75rem) and (min-height: 42rem) {
  .workbench > .plot { --net-room: calc(100vh - 17rem); }
}

@media (max-width: 42rem) {
  .page { padding: 0.75rem 0.6rem 2rem; }
  .panel { padding: 0.9rem 0.8rem; }
}
