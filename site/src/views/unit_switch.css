/* It's no taller than a finger needs, since a small screen has no height to spare. */
.units { flex: none; align-self: center; padding: 0 }
button { height: 24px; min-height: 0; padding: 0 .6em; font-size: .9em }
