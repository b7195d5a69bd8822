.pad {
  position: absolute;
  inset: 0;
  display: grid;
  grid-template: repeat(4, 1fr) / repeat(8, 1fr);
  border-radius: inherit;
  outline: 2px dashed #c98f24;
  outline-offset: 3px;
  touch-action: none;
  user-select: none;
}

button { min-width: 0; min-height: 0; border-radius: 1cqw; background: none; cursor: crosshair }
button:focus-visible { outline: 3px solid var(--ink); outline-offset: -3px }
.fallow { background: repeating-linear-gradient(45deg, #2b221833 0 1px, transparent 0 8px) }
button[aria-pressed="true"] { background: #ffe27a99; box-shadow: inset 0 0 0 3px var(--label) }

@media (hover: hover) {
  button:hover { box-shadow: inset 0 0 0 3px var(--label) }
}
