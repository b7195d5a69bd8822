.pad {
  position: absolute;
  inset: 0;
  display: grid;
  grid-template: repeat(4, 1fr) / repeat(8, 1fr);
  border-radius: inherit;
  outline: 2px dashed #c98f24;
  outline-offset: 3px;
  touch-action: none;
  user-select: none;
}

button { position: relative; min-width: 0; min-height: 0; border-radius: 1cqw; background: none; cursor: crosshair }
button:focus-visible { outline: 3px solid var(--ink); outline-offset: -3px }
button[aria-pressed="true"] { background: #ffe27a99; box-shadow: inset 0 0 0 3px var(--label) }

/* A fallow plot has the shape of a sown one. Its edge shows on pale ground and dark, and is
   far fainter than a fence. */
.outline {
  position: absolute;
  inset: .75cqw;
  border: 1px solid #fffdf7dd;
  border-radius: .8cqw;
  background: repeating-linear-gradient(45deg, #2b221833 0 1px, transparent 0 8px);
  box-shadow: inset 0 0 0 1px #2b221855;
  pointer-events: none;
}

@media (hover: hover) {
  button:hover { box-shadow: inset 0 0 0 3px var(--label) }
}

/* The look rims each button in a contrast theme, and here the rims would pass for fences. */
@media (forced-colors: active) {
  button:not(:focus-visible) { border: 0; outline: none }
}
