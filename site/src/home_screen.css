.group { display: grid; gap: 0.75rem; margin-block: 0 2.25rem }
.group > * { margin: 0 }
.group h2 { font-size: 1.4rem }
.group > header { display: flex; flex-wrap: wrap; align-items: center; justify-content: space-between; gap: 0.5rem }

.cards { display: grid; gap: 1rem; grid-template-columns: repeat(auto-fill, minmax(min(18rem, 100%), 1fr)); padding: 0; list-style: none }

.team-card { position: relative; display: grid; margin: 0 }
.team-card > * { margin: 0 }
.team-card > .row { align-self: end; margin-top: 0.75rem }
.team-card:has(a:hover) { border-color: var(--ring) }
.team-card a { color: inherit; text-decoration: none }
.team-card a::after { content: ""; position: absolute; inset: 0 }
