@import "stet/look";

@palette { color: #0f6f7c }

:root {
  --font-heading: "Iowan Old Style", "Palatino Linotype", Palatino, Charter, Georgia, serif;
  --paper: light-dark(#f1efe7, #0c1517);
  --water: light-dark(#4aa9c4, #2b86a3);
  --water-deep: light-dark(#1c6f8f, #124a63);
  --wall: light-dark(#77807f, #97a3a3);
  --concrete: light-dark(#dfe0da, #2c383a);
  --ground: light-dark(#d9c9a5, #3a3426);
  --pass: light-dark(#23826b, #1f7a64);
  --stop: light-dark(#d9531e, #ff8552);
  --stop-soft: light-dark(#fcdcc6, #532a15);
  --stop-text: light-dark(#8f2f08, #ffc5a6);
  --caution-soft: light-dark(#fdf0b8, #453a0c);
  --caution-text: light-dark(#654d00, #f5e08c);
}

html, body { background: var(--paper) }
main { max-width: 100rem; margin: auto; padding: 1rem }
[role="tabpanel"] { margin: 0; padding: 0 }

.masthead {
  display: flex; flex-wrap: wrap; align-items: center; gap: 0.5rem 1.25rem;
  padding: 0.55rem 1.25rem; background: #0d343b; color: white;
}
.masthead h1 { display: flex; align-items: center; gap: 0.5rem; margin: 0; font-size: 1.25rem; white-space: nowrap }
.masthead h1 svg { color: #7fd6e0 }
.site-name { width: 12rem; border-color: #ffffff40; background: #ffffff10 }
.masthead [role="tablist"] { border: 0; box-shadow: none }
.tools { display: flex; gap: 0.25rem; margin-inline-start: auto }

.panels { display: grid; grid-template-columns: minmax(0, 1fr); gap: 1rem }
.panel {
  display: grid; grid-template-columns: minmax(0, 1fr); align-content: start; gap: 0.75rem;
  padding: 1rem; border: 1px solid var(--border); border-radius: 12px; background: var(--card);
}
.panel > header { display: flex; flex-wrap: wrap; align-items: center; justify-content: space-between; gap: 0.5rem 1rem }
.panel h2 { margin: 0; font: 600 1.35rem var(--font-heading) }
.panel p { margin-top: 0 }
.hint { margin: 0; font-size: 0.82rem; color: var(--muted-foreground) }

.legend { display: flex; flex-wrap: wrap; gap: 0.25rem 1rem; margin: 0; padding: 0; font-size: 0.8rem; color: var(--muted-foreground) }
.legend li { display: flex; align-items: center; gap: 0.35rem; margin: 0 }
.legend i { width: 0.9rem; height: 0.9rem; border-radius: 4px }

/* A table's columns share its spare width, which would otherwise all go to the last one. */
.panel table, .panel tr { --row-background: var(--card) }
.panel table :is(col, th):not(:first-child) { width: auto !important }

/* Names wrap, since two may differ only at their ends. */
.panel table td:first-child { white-space: normal; overflow-wrap: anywhere }

@media (max-width: 40rem) {
  main { padding: 0.5rem }
  .masthead { gap: 0.25rem 0.75rem; padding-inline: 0.75rem }
  .masthead h1 { font-size: 1.05rem }
  .site-name { flex: 1; width: 7rem }
}

@media print {
  html, body { background: none }
  main { padding: 0 }
  .panel { break-inside: avoid }
  .screen-only, .zoomable-buttons { display: none !important }
}
