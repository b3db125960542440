.follows { position: relative; color: var(--muted-foreground); font-weight: 300 }
.news { min-height: 1lh; margin: 0 }
