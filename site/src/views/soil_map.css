.soil {
  position: absolute;
  inset: 0;
  width: 100%;
  height: 100%;
  border-radius: inherit;
  background: hsl(44 42% 96%);
  animation: wipe-in 1.4s ease-out;
}

.water { fill: #2f8fb5; opacity: .27 }

.soil-key { display: flex; gap: 1rem; margin: 0; color: var(--muted-foreground); font-size: .88em }
.soil-key span { display: flex; align-items: center; gap: .4em }
.soil-key i { height: .7em; border-radius: 1em }
.ramp { width: 5em; background: linear-gradient(90deg, hsl(42 42% 88%), hsl(32 42% 57%), hsl(22 42% 22%)) }
.wet { width: 1.5em; background: #69abc4 }
.unit { margin-left: auto }

/* On a narrow screen the ramp gives way, since a note that wrapped in one unit would move things. */
.soil-key span { white-space: nowrap }
.soil-key span:first-child { min-width: 0 }

/* The map keeps its shades in a contrast theme, so its key does too. */
@media (forced-colors: active) {
  .soil-key i { forced-color-adjust: none; outline: 1px solid CanvasText }
}
