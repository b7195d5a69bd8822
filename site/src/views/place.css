/* This measures the window as if a phone's bars never slid away. */
.window { position: fixed; top: 0; left: 0; width: 100vw; height: 100svh; visibility: hidden }

/* Chapters are as tall as the window, so a new height moves the words, and a browser would scroll
   to make up for that. PlaceKeeper would take this "scroll anchoring" for her own scrolling. But a
   browser skips it when the min-height of anything around the words has just changed, as 100vh does
   with the window. A chapter's own min-height does that for its words, and this does it for the
   closing words too. Unlike overflow-anchor: none, it leaves other changes to the page anchored. */
:global(main) { min-height: 100vh }
