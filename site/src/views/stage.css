/* site/window_sizes.css sizes the stage, and makes it compact. On a phone, its --around-field allows
   for the height of all that's here but the field, so change that if you add a row or some room. */
.stage {
  position: sticky;
  z-index: 2;
  top: 0;
  display: flex;
  flex-direction: column;
  justify-content: center;
  gap: .6rem;
  container-type: inline-size;
}

.top { display: grid; grid: auto / minmax(0, 1fr); grid-auto-flow: column; align-items: center; gap: .6rem }
header { display: flex; flex: none; align-items: center; gap: .25rem; min-height: 2rem }
.caption { flex: 1; margin: 0; overflow: hidden; text-overflow: ellipsis; white-space: nowrap }
.caption { color: var(--muted-foreground) }
.caption b { color: var(--foreground) }

/* The field is as wide as the stage, unless it has to shrink to keep the rest in view. */
.field {
  position: relative;
  align-self: center;
  height: 50cqw;
  min-height: 0;
  aspect-ratio: 2;
  container-type: inline-size;
  border-radius: 10px;
  background: #5b4328;
  box-shadow: 0 12px 28px -14px #2b1c0caa;
  /* It's a picture, so a contrast theme only changes its labels. */
  forced-color-adjust: none;
}

.field :global(:is(.tag, .stake)) { forced-color-adjust: auto }

.findings {
  position: relative;
  display: grid;
  gap: .2rem;
  container-type: inline-size;
  padding: .7rem 1rem .5rem;
  border: 1px solid var(--rule);
  border-radius: 10px;
  background: var(--panel);
}
