.name { align-self: center; min-width: 0; overflow-wrap: anywhere }
.guests li > .row { flex: none }
.guests form { display: grid; justify-items: start }
