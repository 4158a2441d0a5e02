form { max-width: none }
#question { font-size: clamp(1.3rem, 4vw, 1.9rem); line-height: 1.25; outline: none }

.promises { display: grid; gap: 0.6rem; padding: 0; list-style: none }
.promises li, .roll { display: flex; gap: 0.6rem; margin: 0 }
.promises :global(svg), .roll :global(svg) { flex: none; width: 1.25rem; height: 1.5rem; color: var(--primary-text) }

.progress { display: flex; align-items: center; gap: 1rem; color: var(--muted-foreground); white-space: nowrap }
/* The top bar is 3.25rem high. */
.progress { scroll-margin-top: 4rem }
.progress progress { flex: 1 }

.choices { display: grid; gap: 0.5rem; grid-template-columns: 1fr 1fr }
.choices button { height: 3.75rem; border: 2px solid var(--border); background: var(--card); font-size: 1.25rem; font-weight: 600 }
.choices button:hover { background: var(--muted) }
.choices button[aria-pressed=true] { border-color: var(--ring); background: var(--selected); color: var(--primary-text) }
.choices strong { grid-column: 1 / -1 }
footer { margin: 0; padding: 0; border: 0 }
