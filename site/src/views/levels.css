.levels { display: grid; grid-template-columns: 42rem minmax(0, 1fr); gap: 1rem }
.levels :global(:is(td, th)) { padding-inline: 0.5rem }
.levels :global(th) { padding-block: 0.3rem; font-size: 0.72rem; vertical-align: bottom }

/* A heading has its water on one line, and its side on the next. */
.levels :global(th:not(:first-child)) { padding-inline-start: 0; white-space: normal; word-spacing: 5rem }
.levels :global(th *) { white-space: inherit }

/* A line sets each water's pair of columns apart. */
.levels :global(:is(td, th):is(:nth-child(4), :nth-child(6), :nth-child(8))) { border-inline-start: 1px solid var(--border) }
.levels :global(.grid-news) { display: none }
.graph { container-type: inline-size }
.level-warnings { display: grid; gap: 0.4rem; margin: 0; padding: 0; list-style: none }

@media (max-width: 75rem) {
  .levels { grid-template-columns: minmax(0, 1fr) }
}
