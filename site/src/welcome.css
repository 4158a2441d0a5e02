.welcome { display: grid; gap: 2rem 4rem; grid-template-columns: 1fr 24rem; align-content: center; align-items: center; min-height: 75dvh }
.welcome h1 { font-size: clamp(1.9rem, 5vw, 3.25rem); line-height: 1.08 }
.welcome h1 + p { color: var(--muted-foreground); font-size: 1.15rem }
.dice { display: flex; gap: 0.6rem; margin-bottom: 0.5rem; --die-size: clamp(2.5rem, 6vw, 3.75rem) }
.dice > :global(:nth-child(odd)) { rotate: -7deg }
.dice > :global(:nth-child(even)) { rotate: 6deg; translate: 0 0.3rem }

@media (max-width: 52rem) { .welcome { grid-template-columns: 1fr } }
