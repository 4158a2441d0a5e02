.die-face { width: var(--die-size, 2.5rem); height: var(--die-size, 2.5rem); flex: none }
.die-face rect { fill: var(--card); stroke: var(--face-ink); stroke-width: 2 }
.die-face circle { fill: var(--face-ink) }

.legend { display: flex; gap: 0.5rem; margin: 0; padding: 0; list-style: none }
.legend li { display: grid; flex: 1 1 auto; align-content: start; justify-items: center; margin: 0; padding: 0.9rem 0.75rem; border-radius: var(--radius); background: var(--face-tint); color: var(--face-ink); text-align: center }
.legend small { color: inherit }
.faces { display: flex; gap: 0.35rem; margin-bottom: 0.4rem }

@media (max-width: 34rem) {
  .legend { flex-direction: column; gap: 0.35rem; --die-size: 2rem }
  .legend li { grid-template-columns: 1fr auto; align-items: center; justify-items: start; padding: 0.45rem 0.75rem; text-align: start }
  .faces { grid-area: 1 / 2 / 3; margin: 0 }
}
