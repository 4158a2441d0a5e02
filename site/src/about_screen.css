.points { display: grid; gap: 1rem; grid-template-columns: repeat(auto-fit, minmax(min(24rem, 100%), 1fr)); margin-top: 1rem; padding: 0; list-style: none }
.points li { margin: 0 }
.points h2 { display: flex; align-items: center; gap: 0.5rem; font-size: 1.1rem }
.points :global(svg) { flex: none; color: var(--primary-text) }
