/* On a phone the buttons drop below the address, which an organizer needs to read in full. */
li { flex-wrap: wrap }
li > div { flex: 1 1 16rem }
li > .row { margin-inline-start: auto }
