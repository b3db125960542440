.workbench { display: grid; grid-template-columns: 18rem minmax(0, 1fr); gap: 1rem; align-items: start }
aside { position: sticky; top: 1rem; gap: 1rem; max-height: calc(100dvh - 2rem); overflow-y: auto; font-size: 0.875rem }

.score strong { display: block; font: 600 2rem/1.1 var(--font-heading); color: var(--foreground) }
.score p { margin: 0 0 0.5rem; color: var(--muted-foreground) }
.meter { height: 0.5rem; border-radius: 1rem; overflow: hidden; background: var(--stop-soft) }
.meter i { display: block; height: 100%; background: var(--pass); transition: width 0.25s }

@media (max-width: 60rem) {
  .workbench { grid-template-columns: minmax(0, 1fr) }

  /* The controls go right under the first panel, so that it's near as they're moved. */
  .panels { display: contents }
  .panels > :global(:first-child) { order: -1 }
  aside { position: static; max-height: none }
}
