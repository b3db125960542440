.plan { width: 100%; border-radius: 8px; background: light-dark(#d9e7cf, #1c2e24) }
text { text-anchor: middle; dominant-baseline: central; font-weight: 600 }

.channels { fill: none; stroke: var(--water-deep); stroke-linejoin: round }
.river { fill: var(--water-deep) }
.weir { fill: #4b5454 }
.spill { stroke: white; stroke-width: 14; stroke-dasharray: 3 2 6 2; opacity: 0.7 }
.river-words { fill: white; font-size: 12px }

.pool { cursor: pointer; outline: none }
.pool rect { fill: var(--water); stroke: var(--wall) }
.pool text { fill: light-dark(#08272e, white) }
.pool.bend rect { fill: light-dark(#86d0cb, #2a8a80) }
.pool.obstacle rect, .opening.obstacle { fill: var(--stop) }
.pool:is(:hover, :focus-visible) rect { filter: brightness(1.15) }
.pool:focus-visible { outline: 2px solid var(--foreground); outline-offset: -8px }

.opening { fill: #e4f7fb; pointer-events: none }
.opening path { opacity: 0.65 }
.opening circle { fill: none; stroke: var(--stop); stroke-width: 3 }
