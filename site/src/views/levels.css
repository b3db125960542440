.levels { display: grid; grid-template-columns: 28rem minmax(0, 1fr); gap: 1rem }
.levels :global(:is(td, th)) { padding-inline: 0.6rem }
.levels :global(.grid-news) { display: none }
.news { min-height: 1lh; margin: 0 }

@media (max-width: 60rem) {
  .levels { grid-template-columns: minmax(0, 1fr) }
}

@media (max-width: 40rem) {
  .levels :global(th) { padding-inline-start: 0; font-size: 0.72rem }
}
