.stage {
  position: sticky;
  z-index: 2;
  top: 0;
  display: flex;
  flex-direction: column;
  justify-content: center;
  gap: .6rem;
  container-type: inline-size;
  /* The stage narrows on a low window, until its words need the width. */
  width: min(100%, max(26rem, (100svh - 24rem) * 2));
  height: 100svh;
  margin-inline: auto;
  padding-block: 2px;
}

.top { display: grid; grid: auto / minmax(0, 1fr); grid-auto-flow: column; align-items: center; gap: .6rem }
header { display: flex; flex: none; align-items: center; gap: .25rem; min-height: 2rem }
.caption { flex: 1; margin: 0; overflow: hidden; text-overflow: ellipsis; white-space: nowrap }
.caption { color: var(--muted-foreground) }
.caption b { color: var(--foreground) }

/* The field is as wide as the stage, unless it has to shrink to keep the rest in view. */
.field {
  position: relative;
  align-self: center;
  height: 50cqw;
  min-height: 0;
  aspect-ratio: 2;
  container-type: inline-size;
  border-radius: 10px;
  background: #5b4328;
  box-shadow: 0 12px 28px -14px #2b1c0caa;
  /* It's a picture, so a contrast theme only changes its labels. */
  forced-color-adjust: none;
}

.field :global(:is(.tag, .stake)) { forced-color-adjust: auto }

.findings {
  position: relative;
  display: grid;
  gap: .2rem;
  container-type: inline-size;
  padding: .7rem 1rem .5rem;
  border: 1px solid var(--rule);
  border-radius: 10px;
  background: var(--panel);
}

.findings > button { display: none }

/* Large type makes a window low too. */
@media (max-width: 860px) and (orientation: portrait), (max-height: 590px), (max-height: 33em) {
  .stage { gap: .2rem; font-size: .8rem }
  .findings { grid-template-columns: 1fr auto; align-items: center; padding: .3rem .6rem }
  .findings > button { display: inline-flex }
  .drawer:not(.open) { display: none }

  .drawer {
    position: absolute;
    inset: auto -1px calc(100% + 2px);
    padding: .5rem .6rem;
    border: inherit;
    border-radius: inherit;
    background: inherit;
  }
}

/* Every line that's saved here goes to the field. */
@media (max-height: 23em) {
  header, header button { height: 1.625rem; min-height: 0 }
  .findings { padding-block: .1rem }
}

@media (max-width: 860px) and (orientation: portrait) {
  .stage {
    width: auto;
    height: auto;
    margin-inline: -1rem;
    padding: .2rem max(.75rem, 50vw - 28vh) .5rem;
    border-bottom: 1px solid var(--rule);
    background: var(--paper);
  }
}
