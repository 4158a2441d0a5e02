/* A coach goes by the address, so it's never cut short. */
li { flex-wrap: wrap }
li > div { flex: 1 1 12rem }
small { overflow-wrap: anywhere; white-space: normal }

h2 { outline: none }
