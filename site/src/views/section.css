.section { display: block; width: 100%; background: var(--card); font-variant-numeric: tabular-nums }
text { text-anchor: middle; fill: var(--foreground) }

.sky { fill: light-dark(#e6f2f3, #0f2229) }
.hills { fill: light-dark(#8fb98f, #2f5a48); opacity: 0.28 }
.far-wall { fill: var(--concrete); stroke: var(--wall); stroke-opacity: 0.5 }
.ground { fill: var(--ground) }
.slab { fill: none; stroke: var(--wall); stroke-width: 4; transform: translateY(2px) }
.cobbles { fill: none; stroke: var(--wall); stroke-width: 4; stroke-linecap: round; stroke-dasharray: 1 7 3 9 0 6 }
.wall { stroke: var(--wall) }
.wall .open { opacity: 0.6 }

.bend-name { font-style: italic }
.note { font-size: 10px; font-style: italic; text-anchor: end; opacity: 0.7 }
.river-name { font-size: 11px }
.river-level { font-size: 14px; font-weight: 700 }

.flag line { stroke: var(--stop); stroke-width: 2.5; stroke-dasharray: 6 4 }
.flag rect { fill: #c2410c }
.flag text { fill: white; font-size: 12.5px; font-weight: 700 }

/* The zoom buttons sit on the ground, clear of the gauges and the flag. */
.frame :global(.zoomable-buttons) { inset: auto 0.4rem 36% auto }

/* A phone can't show it all at a size that can be read, so there it scrolls sideways instead. */
@media screen and (max-width: 40rem) {
  .frame { overflow-x: auto }
  .frame :global(.zoomable) { min-width: 52rem; pointer-events: none }
  .frame :global(.zoomable-buttons) { display: none }
}

/* There and on paper, nothing could undo a zoom that was made before. */
@media print, (max-width: 40rem) {
  .frame :global(.zoomable-picture) { scale: none !important; translate: none !important; transition: none !important }
}
