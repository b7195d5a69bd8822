/* It's no taller than a finger needs, since a small screen has no height to spare. */
.units { flex: none; align-self: center; padding: 0 }
.keys { margin-right: -.3rem }
button { height: 24px; min-height: 0; padding: 0 .6em; font-size: .9em }
button:focus-visible { z-index: 1 }

/* The look gives the chosen one the page's color, which is lost in the dark with no rim around it. */
button[aria-pressed="true"] { background: var(--foreground); color: var(--paper) }
