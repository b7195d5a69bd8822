# The Field Picks a Winner

A scrolling story in which a variety testing office shows growers why it plants so many little plots.

Drag four wheats around a field, harvest them and name a winner. Only then do you see the soil, and the rest of the story. Scroll on, and the field gains repeated plots, random placement and blocks. Each layout is tried on 500 fields, with a dot for each trial that you can click to see it. Then fence your own blocks along a wet streak, by dragging, tapping, or with the arrow keys and Space, and try to match the office's surveyor. In the last chapter you make up the ground.

It's written in Stet and needs no server. Stet's pages are experimental, and this one has only been tried in Chromium.

    stet run --watch    # serves the page
    stet test           # runs the tests, most of the page's in Chromium
    stet prove          # proves the claims
    stet release        # writes the site to site/dist

## The rules that it keeps

**Every complete block contains each variety exactly once, and shuffling stays within blocks.**
- Proved: a block is four different plots in one piece, and no plot is in two blocks, however they're drawn. A blocked planting deals out each block's own plots, and each wheat has exactly one plot in each block.
- Only tested: that the shuffles are fair, and that the layouts without blocks sow every plot once.

**Competing layouts are tested on the same soils.**
- Proved: in a study, every layout gets one trial on each field, and trials with the same number are harvested from the same soil and the same luck.
- Only tested: that the page gives a chapter's layouts one study, how soil becomes yield, and how trials are marked and counted.

**The verdict uses only harvested yields, and there's no clear winner when differences are within the estimated noise.**
- By construction: the verdict is given only the yields, by wheat and by block. Its file imports neither the soil nor the true yields.
- Proved: a wheat wins exactly when it leads every other by more than the noise. No wheat wins on a tie, or with fewer than two plots.
- Only tested: the size of the noise, against a textbook analysis of variance. It's the least significant difference at 5%.

**The reader names a winner before the soil is revealed.**
- Proved: her trial only allows the soil to show after a harvest and a pick, and naming another wheat then changes nothing.
- Only tested: that the page goes by this.

Nothing that's drawn is proved. Page tests read back the plots, fences, chart, verdicts and scores.

## What the brief left open

- Plots outside any block lie fallow, and the trial goes on with the complete blocks.
- A new block replaces every block that it overlaps. Undo brings them back.
- The first field was chosen to make each chapter's point, and the story admits that it's an awkward one. The other 499 weren't chosen.
- Until the chapter on noise, a trial is scored only by which wheat is on top. A tie counts as the best wheat not being on top.
- The fields and the best wheat are the same on every visit. Nothing is saved, so a reload starts over.

## The code

site/src/rules has no vars or views, and holds every claim. reader.stet and drawing.stet have the state, and site/src/views draws it.

Of Stet's parts, it uses the look, extra/sortable, extra/data_table, extra/undo, icons and tooltips. It leaves two that might have fit. widgets/tabs shows one panel at a time, and rival layouts' scores have to be seen together. extra/sortable/dragging waits for a finger to rest and then carries one thing, while drawing a block has to start at once and gather several.
