.earlier { display: grid; grid-column: 1 / -1; grid-template-columns: subgrid; align-items: center; row-gap: 0.6rem; padding-top: 1rem; border-top: 1px solid var(--border); --bar-height: 0.9rem; --bar-color: var(--muted-foreground) }
.earlier p { margin: 0 }
.trend { grid-column: 1 / -1; max-width: none; color: var(--muted-foreground) }
.past { display: flex; justify-content: space-between; gap: 0.5rem }
