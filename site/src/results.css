.turnout { max-width: none; color: var(--muted-foreground) }

.result { display: grid; gap: 1rem 2rem; grid-template-columns: 11rem 1fr; align-items: start; max-width: none; break-inside: avoid }
.result > *, .chart > p { margin: 0 }
.result h2 { grid-column: 1 / -1 }
.rate { display: grid; color: var(--muted-foreground) }
.rate strong { color: var(--primary-text); font-size: 3.25rem; line-height: 1.1; letter-spacing: -0.03em }
.chart { display: grid; gap: 0.6rem; min-width: 0 }
.chart > .range, .chart > .caution { margin-inline: 1rem }
.caution { display: flex; gap: 0.4rem; color: var(--muted-foreground); font-size: 0.9rem }
.caution :global(svg) { flex: none; height: 1.5em }

@media (max-width: 40rem) {
  .result { grid-template-columns: 1fr }
  .chart > .range, .chart > .caution { margin-inline: 0 }
}
