text { fill: var(--foreground) }
.name { font-size: 13px; font-weight: 700 }
.unit, text.limit { font-size: 11.5px; fill: var(--muted-foreground) }
.axis { stroke: var(--border) }
line.limit { stroke: var(--muted-foreground); stroke-dasharray: 3 4 }

.reading rect { fill: var(--water) }
.reading text { text-anchor: middle }
.over rect { fill: var(--stop) }
.over text { fill: var(--stop-text); font-weight: 700 }
