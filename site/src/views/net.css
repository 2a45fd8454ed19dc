.net { display: block; width: 100%; user-select: none; }
text { text-anchor: middle; dominant-baseline: central; pointer-events: none; }
polyline { fill: none; }

.paper { fill: var(--paper); }
.grid { stroke: var(--foreground); stroke-opacity: 0.09; stroke-width: 0.6; }
.rim { fill: none; stroke: var(--foreground); stroke-width: 1.6; }
.tick { stroke: var(--muted-foreground); }
.bearing { font-size: 10px; fill: var(--muted-foreground); }
.bearing.cardinal { font-size: 15px; font-weight: 700; fill: var(--foreground); }

.tunnel rect { fill: var(--foreground); fill-opacity: 0.08; }
.tunnel line { stroke: var(--foreground); stroke-width: 1.2; stroke-dasharray: 10 4 2 4; }

.family { transition: opacity 0.15s; }
.dimmed { opacity: 0.18; }
.cone { fill: var(--family); fill-opacity: 0.13; stroke: var(--family); stroke-opacity: 0.5; }
.great-circle { stroke: var(--family); stroke-width: 1.8; stroke-opacity: 0.8; }
.pole { fill: var(--family); stroke: var(--paper); stroke-width: 0.8; }
.pole, .held { cursor: pointer; }
.pole:hover { stroke: var(--foreground); stroke-width: 2; }
.unassigned .pole { fill: var(--unassigned); }
.held path { fill: var(--paper); stroke: var(--held); stroke-width: 1.6; }
.preview { fill: none; stroke: var(--foreground); stroke-width: 1.2; pointer-events: none; }

.average { pointer-events: none; }
.average path { stroke: var(--foreground); stroke-width: 1.8; }
.average text {
  font-size: 15px;
  font-weight: 750;
  fill: var(--family);
  stroke: var(--paper);
  stroke-width: 4;
  paint-order: stroke;
}
