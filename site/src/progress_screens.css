.figures { align-items: stretch }
dl { display: grid; gap: 0; margin: 0; padding-block: 0.25rem }
dl div { display: flex; align-items: center; justify-content: space-between; gap: 1rem; padding-block: 0.75rem }
dl div + div { border-top: 1px solid var(--border) }
dt { display: grid; font-weight: 400 }
dd { margin: 0; font: 700 2.25rem var(--font-heading) }
.no-figure { color: var(--muted-foreground); font: inherit; text-align: end }
