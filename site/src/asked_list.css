.names { columns: 9rem; margin: 0; padding: 0; list-style: none }
.names:empty { display: none }
.names li { margin: 0; padding-block: 0.15rem; break-inside: avoid; overflow-wrap: anywhere }
.names small { display: block; margin-bottom: 0.35rem; line-height: 1.2 }

/* It stays in reach while the names scroll by, above a phone's nav. The top bar is 3.25rem of the bars. */
.start { position: sticky; bottom: calc(var(--look-bars) - 3.25rem); padding-block: 0.75rem; border-top: 1px solid var(--border); background: var(--card) }
