.stage {
  position: sticky;
  z-index: 2;
  top: 0;
  display: flex;
  flex-direction: column;
  justify-content: center;
  gap: .6rem;
  /* The field gives up width on a low window, so that what's under it stays in view. */
  width: min(100%, max(26rem, (100vh - 24rem) * 2));
  height: 100vh;
  margin-inline: auto;
}

.top { display: grid; grid: auto / minmax(0, 1fr); grid-auto-flow: column; align-items: center; gap: .6rem }
header { display: flex; align-items: center; gap: .25rem; min-height: 2rem }
.caption { flex: 1; margin: 0; overflow: hidden; text-overflow: ellipsis; white-space: nowrap }
.caption { color: var(--muted-foreground) }
.caption b { color: var(--foreground) }

.field {
  position: relative;
  flex: none;
  aspect-ratio: 2;
  container-type: inline-size;
  border-radius: 10px;
  background: #5b4328;
  box-shadow: 0 12px 28px -14px #2b1c0caa;
}

.findings {
  position: relative;
  display: grid;
  gap: .2rem;
  container-type: inline-size;
  padding: .7rem 1rem .5rem;
  border: 1px solid var(--rule);
  border-radius: 10px;
  background: var(--panel);
}

.findings > button { display: none }

@media (max-width: 860px) and (orientation: portrait), (max-height: 590px) {
  .stage { gap: .2rem; font-size: .8rem }
  .findings { grid-template-columns: 1fr auto; align-items: center; padding: .3rem .6rem }
  .findings > button { display: inline-flex }
  .drawer:not(.open) { display: none }

  .drawer {
    position: absolute;
    inset: auto -1px calc(100% + 2px);
    padding: .5rem .6rem;
    border: inherit;
    border-radius: inherit;
    background: inherit;
  }
}

@media (max-width: 860px) and (orientation: portrait) {
  .stage {
    width: auto;
    height: auto;
    margin-inline: -1rem;
    padding: .2rem max(.75rem, 50vw - 28vh) .5rem;
    border-bottom: 1px solid var(--rule);
    background: var(--paper);
  }
}
