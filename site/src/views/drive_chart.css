/* The chart scrolls both ways, under its names, its headings, its worst ratings and Elsewhere. */
.chart {
  --labels: 3rem;
  --apart: 0rem;
  display: flex;
  align-items: start;
  overflow: auto;
  scroll-padding-inline: var(--labels) var(--apart);
  font-size: 0.8rem;
  isolation: isolate;
}

.chart:has(.elsewhere) { --apart: clamp(4.9rem, 12vw, 9.5rem); }

@media screen {
  .chart { max-height: max(70vh, 16rem); }
}

/* A grid can't repeat a row no times, so with no names there's one row of no height. */
.names, .column, .drive {
  display: grid;
  grid-template: 3rem repeat(max(var(--names), 1), min(1.55rem, var(--names) * 1.55rem)) 2.1rem / minmax(0, 1fr);
}

.names, .elsewhere { position: sticky; z-index: 2; flex: none; background: var(--background); }
.names { left: 0; width: var(--labels); }
.names > div { display: flex; align-items: center; }
.elsewhere { right: 0; width: var(--apart); padding-left: 0.6rem; }
.elsewhere .column { position: relative; }
.elsewhere .column::after { border: 1px dashed var(--muted-foreground); }

/* This line shows only in the gaps between stretches. */
.drive {
  position: relative;
  flex: 1;
  background: repeating-linear-gradient(90deg, var(--muted-foreground) 0 2px, transparent 2px 6px) 0 1.5rem / 100% 1px no-repeat;
}

/* Drawing the sticky words of columns that are out of view would slow every key in a notebook. */
.column {
  content-visibility: auto;
  position: absolute;
  gap: 0;
  overflow: clip;
  background: var(--paper);
  font-size: inherit;
  container-type: inline-size;
  cursor: pointer;
}

.column::after { content: ""; position: absolute; z-index: 1; inset: 0; border: 1px solid var(--border); pointer-events: none; }
.column:has(:checked)::after { border: 2px solid var(--primary); }
.column:has(:focus-visible)::after { box-shadow: inset 0 0 0 2px var(--ring); }
.column input { position: absolute; inset: 0; width: 100%; height: 100%; margin: 0; opacity: 0; z-index: 1; cursor: inherit; }

.head, .worst { position: sticky; z-index: 1; display: flex; align-items: center; background: inherit; }
.head { top: 0; grid-row: 1; }
.worst { bottom: 0; grid-row: -2; border-top: 1px solid var(--input); font-weight: 600; }
.column .head { background: var(--muted); line-height: 1.2; }
.column:hover .head { background: color-mix(in oklab, var(--primary) 15%, var(--muted)); }
.column:has(:checked) .head { background: var(--primary); color: var(--primary-foreground); }
.head small { display: block; color: inherit; font-size: inherit; font-weight: 400; }
.family { display: flex; align-items: center; }

/* In a column that's wider than the screen, the words stay in view. */
.drive .in-view { position: sticky; left: var(--labels); }
.in-view { padding-inline: 0.45rem; }
.none { color: var(--muted-foreground); font-weight: 400; line-height: 1.1; }

.rated { display: flex; flex: 1; align-items: center; min-width: 0; height: 1.3rem; margin-inline: 3px; border-radius: 4px; font-weight: 600; white-space: nowrap; }
.sign { display: none; }

[data-rating="very_favorable"] { background: light-dark(#1d7044, #63c78f); color: light-dark(#fff, #06200f); }
[data-rating="favorable"] { background: light-dark(#bfe5cb, #1f4c31); color: light-dark(#0f4527, #c5ecd2); }
[data-rating="fair"] { background: light-dark(#e2dfd6, #3b3933); color: var(--foreground); }
[data-rating="unfavorable"] { background: light-dark(#f8d98e, #644710); color: light-dark(#573700, #fbe3ab); }
[data-rating="very_unfavorable"] { background: light-dark(#b3342b, #f0867c); color: light-dark(#fff, #2b0704); }

@container (width < 8.6rem) {
  .words { display: none; }
  .sign { display: inline; letter-spacing: 0.1em; }
}

@container (width < 6rem) {
  .in-view { flex: 1; min-width: 0; padding-inline: 1px; text-align: center; }
  .head, .none { font-size: 0.7rem; }
  .none { padding-inline: 4px; }
  .head b { font-weight: 600; overflow-wrap: anywhere; }
}

@container (width < 4.2rem) {
  .head small { display: none; }
}

/* When the whole drive is fitted in, a short stretch has room only for its colors. */
@container (width < 2.9rem) {
  .head .in-view, .none { visibility: hidden; }
  .rated { margin-inline: 1px; border-radius: 2px; }
}

@container (width < 1.5rem) {
  .sign { visibility: hidden; }
}

footer { display: flex; flex-wrap: wrap; align-items: center; justify-content: space-between; gap: 0.4rem 1rem; margin-top: 0.6rem; font-size: 0.8rem; }
footer label { font-size: inherit; }
.legend { display: flex; flex-wrap: wrap; gap: 0.2rem 0.8rem; margin: 0; padding: 0; color: var(--muted-foreground); }
.legend li { display: flex; align-items: center; gap: 0.3rem; margin: 0; }
.legend .rated { flex: none; justify-content: center; width: 1.8rem; margin: 0; letter-spacing: 0.1em; }
