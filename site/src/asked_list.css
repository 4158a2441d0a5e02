.names { columns: 9rem; margin: 0; padding: 0; list-style: none }
.names:empty { display: none }
.names li { margin: 0; padding-block: 0.15rem; break-inside: avoid; overflow-wrap: anywhere }
.names small { display: block; margin-bottom: 0.35rem; line-height: 1.2 }
