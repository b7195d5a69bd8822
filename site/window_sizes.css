/* Every rule that asks about the window's size or shape is here. The page has three arrangements:

     Full    The stage is beside the words, and shows its chart or table.
     Low     The window is at most 590px or 33em high. The stage is still beside the words, but it's
             compact: its type is smaller, and the chart or table is behind a button.
     Phone   The window is upright and at most 860px wide. A compact stage is above the words.

   A threshold in em grows with the browser's type, so 33em is 528px as a rule, and 792px with
   24-pixel type. CSS can't name a query or measure a box, so these have to be moved together:

     - The phone's query, which is also the first part of the compact stage's.
     - The 590px at which the stage is compact, and the 591px from which the dials stick.
     - --around-field, and the height of a phone's stage apart from its field (views/stage.css).
     - A phone's whole stage, and reading_line in views/sight.stet, which has to fall below it.
     - The margin that clears the dials, and their height (views/workshop.css).
     - The width of the floating tools, and that of the story's column.

   The other sheets come after this one, so a selector here names a parent in order to outrank them.
   views/stage_fit.tests and test/large_type.py check that the stage fits. */

/* Full. The other arrangements start from this one. */
:root { --heading-size: 2rem; --prose-size: 1.16rem }

.scrolly {
  display: grid;
  grid-template-columns: minmax(17rem, min(27rem, 36%)) minmax(0, 1fr);
  gap: 4vw;
  max-width: 92rem;
  margin-inline: auto;
  padding-inline: 3.5vw;
}

.story { order: -1 }
.chapter { justify-content: center; min-height: 100vh; padding-block: 2.5rem }

.scrolly .stage {
  /* The stage narrows on a low window, until its words need the width. */
  width: min(100%, max(26rem, (100svh - 24rem) * 2));
  height: 100svh;
  margin-inline: auto;
  padding-block: 2px;
}

.stage .findings > button { display: none }

/* Phone. */
@media (max-width: 860px) and (orientation: portrait) {
  :root {
    --heading-size: 1.6rem;
    --prose-size: 1.08rem;
    /* The field is twice as wide as it's high, and is never higher than this. */
    --field-height: min(50vw, 28vh);
    /* The rest of the stage takes this much, with a little to spare. */
    --around-field: 9.75rem;
  }

  .scrolly { display: block; min-height: 100vh; padding-inline: 1rem }
  .story { max-width: 34rem; margin-inline: auto }
  .chapter { justify-content: start; min-height: 70vh; padding-block: 1.25rem 4rem }

  .scrolly .stage {
    width: auto;
    height: auto;
    margin-inline: -1rem;
    padding: .2rem max(.75rem, 50vw - var(--field-height)) .5rem;
    border-bottom: 1px solid var(--rule);
    background: var(--paper);
  }

  /* Whatever is scrolled to has to clear the stage. */
  .chapter, .chapter * { scroll-margin-top: calc(var(--field-height) + var(--around-field)) }
}

/* The compact stage, for Phone and Low. */
@media (max-width: 860px) and (orientation: portrait), (max-height: 590px), (max-height: 33em) {
  .scrolly .stage { gap: .2rem; font-size: .8rem }
  .stage .findings { grid-template-columns: 1fr auto; align-items: center; padding: .3rem .6rem }
  .stage .findings > button { display: inline-flex }
  .stage .drawer:not(.open) { display: none }

  .stage .drawer {
    position: absolute;
    inset: auto -1px calc(100% + 2px);
    padding: .5rem .6rem;
    border: inherit;
    border-radius: inherit;
    background: inherit;
  }
}

/* The rest are smaller steps, within those three. */

/* The last chapter's dials stay in view where there's the height for them. */
@media (orientation: landscape) and (min-height: 591px) {
  .chapter .dials { position: sticky; z-index: 1; top: 0 }
  /* Whatever gets the focus has to clear them. */
  .dials + .scoreboard button { scroll-margin-top: 10rem }
}

/* The drawing tools float over the story's column, and not over the stage. */
@media (orientation: landscape) {
  .chapter .on-call:focus-within { max-width: max(17rem, 33vw) }
}

/* The verdict's reasons go under its headline. If they only sometimes wrapped, the field would jump. */
@media (max-width: 73.75em), (max-height: 43.125em) {
  .stage .verdict { flex-direction: column; align-items: start }
  .stage .reasons { align-content: start; font-size: min(1em, 3.3cqw) }
}

/* In the lowest windows, every line that's saved goes to the field. */
@media (max-height: 23em) {
  .stage header, .stage header button { height: 1.625rem; min-height: 0 }
  .stage .findings { padding-block: .1rem }
  .stage .verdict b { font-size: 1.2em }
}

/* A narrow cover has half as many stalks. */
@media (max-width: 600px) {
  .cover .stand i:nth-child(2n) { display: none }
}
