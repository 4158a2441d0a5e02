.turnout h2 { font-size: clamp(1.3rem, 4vw, 2rem) }
.seats { display: flex; flex-wrap: wrap; gap: 0.35rem }
.seat { width: 1.5rem; height: 1.5rem; border: 2px solid var(--input); border-radius: 0.4rem; transition: background 0.3s }
.seat.taken { border-color: var(--primary); background: var(--primary) }
.partners, .alert { overflow-wrap: anywhere }
.opening { display: grid; justify-items: start }

@media print { .coach-buttons { display: none } }
@media (max-width: 34rem) { .turnout > .row > :global(button) { flex: 1 1 auto } }
