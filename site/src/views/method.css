.method { columns: 24rem; column-gap: 2rem; font-size: 0.875rem }
p { margin: 0 0 0.75rem; break-inside: avoid }
