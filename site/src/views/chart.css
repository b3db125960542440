.chart :global(td.month) { padding: 2px 1px }
.chart :global(:is(th:not(:first-child), td:last-child)) { padding-inline: 0 }
.chart :global(th:not(:first-child, :last-child)) { text-align: center }
.chart :global(td) { border: 0 }

.verdict { border-radius: 5px; background: var(--muted); color: var(--muted-foreground) }
.verdict.in-season { background: var(--stop-soft); color: var(--stop-text) }
.verdict.in-season.passes { background: var(--pass); color: white }

/* The outline tells these apart without their color too. */
.verdict.in-season.extreme { border: 1px dashed currentColor; background: var(--caution-soft); color: var(--caution-text) }

button.verdict {
  display: grid; place-content: center; place-items: center; gap: 0;
  width: 100%; min-width: 3.4rem; height: 2.9rem; padding: 0;
  font-size: 0.72rem; line-height: 1.15; white-space: nowrap;
  transition: background-color 0.2s;
}
button.verdict small { font-size: 0.64rem; line-height: inherit; color: inherit }
button.verdict:not(.in-season) :global(svg) { width: 0.8rem; opacity: 0.7 }
button.verdict.in-season :global(svg) { width: 1.1rem; height: 1.1rem }
button.verdict:hover { filter: brightness(0.94) }

@media screen {
  button.verdict[aria-current="true"] { box-shadow: inset 0 0 0 2px var(--foreground), inset 0 0 0 4px var(--card) }
}
