/* A scale reads from the left in any language, as its numbers do. */
.range-bar, .scale { direction: ltr; margin-inline: 1rem }

.range-bar { position: relative; height: var(--bar-height, 2rem); border-radius: 0.4rem; background: repeating-linear-gradient(to right, transparent 0 calc(25% - 1px), var(--border) 0 25%), var(--secondary); print-color-adjust: exact }
.band, .marker { position: absolute; inset-block: 0 }
.band { border-radius: 0.4rem; background: color-mix(in oklab, var(--bar-color, var(--chart-1)) 35%, transparent) }
.marker { inset-block: -0.25rem; width: 0.35rem; border-radius: 0.2rem; translate: -50%; background: var(--bar-color, var(--chart-1)) }

.scale { display: flex; justify-content: space-between; color: var(--muted-foreground); font-size: 0.8rem }
.scale span { display: flex; justify-content: center; width: 0 }
