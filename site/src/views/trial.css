/* There's room for the longest heading, so that a click doesn't move the pickers. */
hgroup { flex: 1 1 26rem }
.pickers { display: flex; flex-wrap: wrap; gap: 0.5rem }
.picker { display: grid; padding: 3px; border-radius: 9px; background: var(--muted) }
.picker button { position: relative; justify-content: center; padding: 0.4rem 0.55rem 0.5rem; border-radius: 7px; font-size: 0.8rem; text-align: center }
.picker button:hover { background: var(--card) }
.picker button[aria-pressed="true"] { background: var(--primary); color: var(--primary-foreground) }
.months { grid-template-columns: repeat(12, 1fr) }
.waters { grid-template-columns: repeat(3, 1fr) }

/* A bar marks the months in which the species that's being followed migrates. */
.months .in-season::after { content: ""; position: absolute; inset: auto 30% 3px; height: 2px; border-radius: 2px; background: currentColor }

.shoal { display: flex; flex-wrap: wrap; gap: 0.4rem }
.shoal button { border-radius: 2rem }
.shoal [aria-pressed="true"] { border-color: var(--primary); background: var(--accent); box-shadow: inset 0 0 0 1px var(--primary) }

.outcome {
  display: flex; align-items: center; gap: 0.6rem; min-height: 3.4rem; padding: 0.35rem 0.8rem;
  border-radius: 8px; background: color-mix(in srgb, var(--pass) 16%, transparent); font-size: 0.9rem;
}
.outcome.stopped { background: var(--stop-soft); color: var(--stop-text) }
.outcome p { margin: 0 }
.outcome :global(svg) { flex: none; width: 1.3rem; height: 1.3rem }

@media (max-width: 40rem) {
  .panel hgroup h2 { font-size: 1.1rem }
  .pickers, .picker { width: 100% }
  .months { grid-template-columns: repeat(6, 1fr) }
}
