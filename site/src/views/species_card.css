li { margin: 0; font-size: 0.875rem }
.title { display: flex; align-items: center; gap: 0.6rem }
.title input { flex: 1; min-width: 0; font: 600 1.15rem var(--font-heading) }

fieldset { min-width: 0; margin: 0; padding: 0; border: 0 }
legend, .limits label { padding: 0; gap: 0.15rem; font-size: 0.8rem; font-weight: 400 }
.season { display: grid; grid-template-columns: repeat(12, minmax(0, 1fr)); gap: 2px; width: 100% }
.season button { justify-content: center; padding: 0.5rem 0; border-radius: 5px; background: var(--muted); font-size: 0.7rem; text-align: center }
.season [aria-pressed="true"] { background: var(--primary); color: var(--primary-foreground) }

.limits { display: grid; grid-template-columns: repeat(2, minmax(0, 1fr)); gap: 0.5rem 0.75rem }
.limits input { min-width: 0 }
.shape { display: flex; align-items: center; gap: 0.75rem; white-space: nowrap }
