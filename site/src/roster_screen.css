.code-card { display: flex; flex-wrap: wrap; align-items: center; gap: 1rem 1.5rem }
.code-card > :first-child { flex: 1 1 18rem }
.team-code { padding: 0.4rem 0.9rem; font-size: 1.5rem; font-weight: 600; letter-spacing: 0.08em; user-select: all }
.person { display: inline-flex; align-items: center; gap: 0.75rem }
