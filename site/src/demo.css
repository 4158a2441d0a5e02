.controls { display: flex; flex-wrap: wrap; align-items: end; gap: 1rem 2rem }
.controls label { flex: 1 1 14rem }
.chart { display: grid; gap: 0.6rem }

.team { display: grid; gap: 0.35rem; grid-template-columns: repeat(auto-fill, minmax(3.7rem, 1fr)); padding: 0; list-style: none; --die-size: 1.9rem }
.team li { display: grid; justify-items: center; margin: 0; padding: 0.5rem 0 0.35rem; border-radius: 0.6rem; background: var(--face-tint); color: var(--face-ink); line-height: 1.3 }
.team strong { margin-top: 0.2rem }
.team small { color: inherit; font-size: 0.75rem }
.injured small { font-weight: 700 }
