.sheet { max-width: 74rem; margin: auto }
.pair { display: grid; grid-template-columns: repeat(auto-fit, minmax(min(33rem, 100%), 1fr)); gap: 1rem }

.summary { display: grid; grid-template-columns: repeat(auto-fit, minmax(9.5rem, 1fr)); gap: 0.75rem 1rem; margin: 0.25rem 0 0 }
dt { font-size: 0.8rem; font-weight: 400; color: var(--muted-foreground) }
dd { margin: 0; font: 600 1.3rem var(--font-heading) }

.figures :global(:is(td, th)) { height: auto; padding: 0.3rem 0.25rem; font-size: 0.82rem }
.figures :global(th), .figures :global(th *) { white-space: normal; vertical-align: bottom }

@media print {
  /* The sheet is laid out for a wide screen, and this fits it across a page of A4. */
  .sheet { zoom: 0.62; print-color-adjust: exact }
}
