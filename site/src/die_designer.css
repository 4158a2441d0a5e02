.sides { display: grid; gap: 0.5rem; grid-template-columns: repeat(6, 1fr); --die-size: 3.25rem }
.sides label { justify-items: center; gap: 0.6rem; padding: 0.9rem 0.5rem 0.5rem; border-radius: var(--radius); background: var(--face-tint) }
.sides select { width: 100% }
button[aria-pressed=true] { background: var(--selected); color: var(--primary-text); box-shadow: inset 0 0 0 1px var(--ring) }
.trade-off dt + dd { font-size: clamp(1.35rem, 4vw, 2rem) }

@media (max-width: 64rem) { .sides { grid-template-columns: repeat(3, 1fr) } }
@media (max-width: 34rem) { .sides { grid-template-columns: repeat(2, 1fr) } }
