.question-list > :global(li) { padding-inline: 0; border: 0; box-shadow: none }
.question { display: flex; flex: 1; align-items: center; gap: 0.25rem; min-width: 0 }
.question > div { flex: 1; min-width: 0 }
.question textarea { width: 100%; min-height: 0; resize: none }
