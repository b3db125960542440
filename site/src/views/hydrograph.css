.hydrograph { width: 100%; touch-action: none; user-select: none }
line { stroke: var(--border) }
text { font-size: 12px; text-anchor: middle; dominant-baseline: central; color: var(--muted-foreground); fill: currentColor; pointer-events: none }
.tick { text-anchor: end }
.fall { font-size: 13px; font-weight: 700; color: var(--foreground) }

.upstream { color: light-dark(#14607e, #7cc8e6); font-weight: 700 }
.downstream { color: light-dark(#1d7f70, #66d1bd); font-weight: 700 }
.band { fill: var(--water); opacity: 0.22 }
.range { fill: currentColor; opacity: 0.3 }
polyline { fill: none; stroke: currentColor; stroke-width: 2.5 }

/* The clear stroke makes a point easier to catch. */
circle { fill: currentColor; stroke: transparent; stroke-width: 22; cursor: ns-resize }
circle.lit { stroke: color-mix(in srgb, currentColor 20%, transparent) }

/* Beside the table, or on a phone, the graph is drawn smaller, so its words are set larger. */
@container (max-width: 44rem) {
  text, .fall { font-size: 17px }
  .tick { font-size: 16px }
}

@container (max-width: 30rem) {
  text, .fall { font-size: 22px }
  .tick { font-size: 16px }
}
