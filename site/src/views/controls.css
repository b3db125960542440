fieldset { display: grid; gap: 0.45rem; margin: 0; padding: 0; border: 0 }
legend { margin-bottom: 0.4rem; padding: 0; font: 600 1rem var(--font-heading) }

.slider { display: grid; grid-template-columns: 1fr auto; gap: 0; font-weight: 400 }
.slider span { grid-column: 1 }
.slider b { grid-column: 2; font-variant-numeric: tabular-nums }
.slider input { grid-column: 1 / -1; width: 100%; height: 1.4rem; min-height: 0; margin: 0 }

.kinds { display: grid; grid-template-columns: 1fr 1fr; gap: 0.5rem }
.kinds svg { width: 1.6rem; height: 1.15rem; fill: var(--wall) }
.kinds .wet { fill: var(--water) }
.kinds [aria-pressed="true"] { border-color: var(--primary); box-shadow: inset 0 0 0 1px var(--primary) }
