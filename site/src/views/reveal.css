/* This keeps its room in bushels, so that the story doesn't jump when she switches. */
.rounding { min-height: 1.3em; margin-block: -.7rem -.5rem; font-size: .8rem; line-height: 1.3; text-align: right }
