.cards { display: grid; gap: 1rem; grid-template-columns: repeat(auto-fill, minmax(min(18rem, 100%), 1fr)); padding: 0; list-style: none }

.team-card { position: relative; display: grid; gap: 0.75rem }
.team-card:has(a:hover) { border-color: var(--ring) }
.team-card a { color: inherit; text-decoration: none }
.team-card a::after { content: ""; position: absolute; inset: 0 }
