/* This measures the window as if a phone's bars never slid away. */
.window { position: fixed; top: 0; left: 0; width: 100vw; height: 100svh; visibility: hidden }
