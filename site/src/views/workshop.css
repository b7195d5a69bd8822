.dials {
  display: grid;
  grid-template-columns: 1fr 1fr;
  gap: .4rem 1.5rem;
  padding-block: .6rem;
  background: var(--paper);
}

label { gap: 0; margin: 0 }
label > span { display: flex; justify-content: space-between }
input { width: 100%; min-width: 0 }

@media (orientation: landscape) and (min-height: 591px) {
  .dials { position: sticky; z-index: 1; top: 0 }
  /* Whatever gets the focus has to clear them. */
  .dials + :global(.scoreboard button) { scroll-margin-top: 10rem }
}
