.verdict { display: flex; align-items: center; column-gap: .8em; margin: 0 }
.verdict b { flex: none; font: 700 1.5em / 1.2 var(--font-heading) }

/* The second sentence and the key come and go, so they keep their room, or the field would jump. */
.reasons { display: grid; align-content: center; min-height: 2.6em; line-height: 1.25 }
.star-key { min-height: 1.4em; margin: 0; color: var(--muted-foreground); font-size: min(.82em, 2.9cqw); line-height: 1.3 }

.chart { --names: 6.6em; --averages: 4.1em; position: relative; padding-bottom: 1.3em }
.scale { position: absolute; inset: 0 var(--averages) 0 var(--names) }
.heading, .tick, .noise { color: var(--muted-foreground); font-size: .82em }
.heading { text-align: right }
.tick, .noise { position: absolute; display: flex; justify-content: center }

.tick {
  inset-block: 1.5em 0;
  align-items: end;
  width: 1px;
  background: linear-gradient(to top, transparent 1.5em, var(--rule) 0);
}

.noise {
  inset-block: 0 1.5em;
  border-right: 1px dashed var(--foreground);
  background: light-dark(#2b22181a, #fffdf722);
  color: var(--foreground);
  transition: left .6s, width .6s;
}

.lane { display: grid; grid-template-columns: var(--names) 1fr var(--averages); align-items: center; height: 1.8em }
.track { position: relative }
.track i { position: absolute; translate: -50% -50%; background: var(--wheat); transition: left .6s }
.grain { width: .62em; height: .62em; border-radius: 50%; opacity: .6 }
.mean { width: 4px; height: 1.5em; border-radius: 2px; box-shadow: 0 0 0 1px var(--panel) }
.average, .margin { padding-right: .5em; font-variant-numeric: tabular-nums; text-align: right; white-space: nowrap }
.star { display: inline-block; width: .5em; margin-right: -.5em; text-align: center }

/* A contrast theme takes away backgrounds. The marks keep theirs, with rims in the theme's ink. */
@media (forced-colors: active) {
  .scale, .track { forced-color-adjust: none }
  .grain, .mean { outline: 1px solid CanvasText; opacity: 1 }
  .mean { box-shadow: 0 0 0 2px Canvas }
  .tick { --rule: color-mix(in srgb, CanvasText 40%, Canvas); color: CanvasText }

  .noise {
    border-inline: 1px dashed CanvasText;
    background: color-mix(in srgb, CanvasText 25%, transparent);
    color: CanvasText;
  }
}
