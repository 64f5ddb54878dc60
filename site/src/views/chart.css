figure { display: grid; grid-template: auto minmax(0, 1fr) / minmax(0, 1fr); gap: 0; margin: 0; border-radius: var(--radius); background: var(--card); overflow: hidden; break-inside: avoid }
figcaption { display: flex; flex-wrap: wrap; align-items: baseline; justify-content: space-between; gap: 0 1rem; margin: 0; padding: 0.7rem 0.9rem }
h2 { font-size: 1.25rem; color: var(--foreground) }
small { font-size: 0.85rem; color: var(--muted-foreground) }
