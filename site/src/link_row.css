.survey-row { position: relative; display: flex; align-items: center; gap: 0.75rem; margin: 0 }
.survey-row:has(a:hover) { border-color: var(--ring) }
.survey-row > div { flex: 1; min-width: 0 }
.survey-row p { margin: 0.15rem 0 0 }
.survey-row a { color: inherit; text-decoration: none }
.survey-row a::after { content: ""; position: absolute; inset: 0 }
.survey-row > :global(.badge) { flex: none }
.facts { overflow-wrap: anywhere }
.facts > :global(span):not(:last-child)::after { content: " · " }

/* On a phone, a long badge would leave little room for the rest. */
@media (max-width: 34rem) {
  .survey-row { display: grid; gap: 0.5rem 0.75rem; grid-template-columns: minmax(0, 1fr) auto }
  .survey-row > :global(.badge) { grid-row: 2; justify-self: start }
  .survey-row > :global(svg) { grid-area: 1 / 2 / 3 }
}
