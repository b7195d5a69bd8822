# The Field Picks a Winner

A scrolling story in which a variety testing office shows growers why it plants so many little plots.

Drag four wheats around a field, harvest them and name a winner. Only then do you see the soil, and the rest of the story. Scroll on, and the field gains repeated plots, random placement and blocks. Each layout is tried on 500 fields, with a dot for each trial that you can click to see it. Then fence your own blocks along a wet streak, by dragging, tapping, or with the arrow keys and Space, and try to match the office's surveyor. Pool up to five fields into one report, with stars on the wheats that are still in the running. In the last chapter you make up the ground, and try to fool each layout. A switch by the field gives every amount in bushels per acre or tonnes per hectare.

It's written in Stet and needs no server. Stet's pages are experimental, and this one has only been tried in Chromium.

    stet run --watch    # serves the page
    stet test           # runs the tests, most of the page's in Chromium
    stet test --scripts # also runs those in test/, which need Python 3
    stet prove          # proves the claims
    stet release        # writes the site to site/dist

## The rules that it keeps

The *noise* is the biggest lead that's put down to chance. The first three chapters ignore it and go by *face value*, naming whichever wheat is on top.

The proofs cover what's worked out, and stop short of the screen. That the page passes on her choices, and then shows the right answer in the right words, is only tested, by reading back the plots, fences, chart, table, verdicts and scores. That goes for every rule below.

**Every complete block contains each variety exactly once, and shuffling stays within blocks.**
- Proved: a block is four different plots in one piece, and no plot is in two blocks, however they're drawn. Each trial of a blocked layout deals out each block's own plots, and each wheat has exactly one plot in each block.
- Proved: no layout sows a plot twice. A pattern or a shuffle of the whole field sows every plot, and gives each wheat as many. A pattern repeats the arrangement that it's given.
- Only tested: that the shuffles are fair, and that each block and each trial is shuffled by itself.

**Competing layouts are tested on the same soils.**
- Proved: layouts that are tried on one set of fields each get one outcome for every field, and their trials with the same number have the same soil and the same luck.
- Proved: a plot yields its wheat's true yield, plus the average soil and luck of its own ground. No other ground or wheat has a say. A wheat's total is the sum of its own plots.
- Checked by the compiler: package.stet lets only study.stet grow a field from a seed, and only reader.stet ask it for the 500.
- Only tested: that a chapter's layouts are all given the same set of fields, and how patches, orchards and streaks become soil.

**The verdict uses only harvested yields, and there's no clear winner when differences are within the estimated noise.**
- A winner needs four plots of each wheat, so four blocks. With fewer, the page says so and draws no band of noise, and the trial scores as unclear. At face value, one plot of each is enough.
- Proved: the noise and the verdict depend only on the yields, and on whether they grew in blocks. The verdict's words depend only on those and the unit. A harvest counts as blocked exactly when it was sown in blocks.
- Checked by the compiler: the verdict, its words, its view, the chart and each figure of a report's table are in site/src/office. package.stet lets that folder import nothing from the rest of the page, and read nothing from the browser, so they know only what they're handed. It also stops the layouts from calling the code that knows the soil, the true yields or which wheat is best. It can't limit who reads a constant, so none of those is one.
- Only tested: that the page hands that folder just the harvest on its plots, the unit, and whether the chapter goes by face value. That's read back in each chapter, at each setting of each dial, and in each column of a report.
- Proved: the headline says that a wheat wins exactly when it leads every other by more than the noise, and otherwise says "No clear winner". No wheat wins on a tie, or with fewer than four plots. At face value, it names the wheat that's on top, or a tie.
- Proved: a wheat wins exactly when it passes the runner-up by more than the noise, which is what the chart's band is there to show.
- Only tested: the size of the noise. The proofs would hold for any size, even one that no wheat could beat. It's the least significant difference at 5%, rounded down to a tenth of a bushel in a wheat's total. It's compared with a textbook analysis of variance, for four to eight plots of each wheat and for up to 40 pooled blocks, with Student's t worked out afresh. Among equal wheats that are shuffled over a full field, it lets a winner through in under 5% of trials. Four blocks can still be fooled: on the strongest orchard, at an edge of 1, four squares name a wrong winner in 19 trials of 500.

**Wherever there's a noise, a wheat is starred exactly when no other leads it by more than that. It wins exactly when it alone is starred.**
- With no clear winner, the verdict names the starred wheats as still in the running. At face value, or below four blocks, there are no stars and no such sentence.
- Proved: both rules. A wheat without a star yielded less than each that has one. There are no stars at face value or below four blocks, and a verdict has the extra sentence exactly when there's a noise and no winner.
- Only tested: the names in that sentence.

**A report uses each harvested plot of its own fields once, and nothing else. Competing layouts get the same fields.**
- In "One field is not enough", a report has one to five fields, and is judged as one trial of all their blocks. There are always 500 reports. Report 7 has field 7 and those that follow, and field 1 follows field 500. Every other chapter goes by single fields.
- Proved: a report's fields follow one another, none comes twice, and they don't depend on the layout. Each is sown and harvested just as it is by itself. Pooling joins their blocks and nothing else, so a wheat's total is the sum of its plots in them. A report's outcome is that of the pooled harvest, and with one field it's that field's own.

**Subtracting the printed figures never contradicts a star or the words.**
- The stated lead is the difference of the printed averages. Rounding never decides a verdict or a star.
- Figures take one to three decimal places in bushels, and two to four in tonnes. They take the fewest that show any lead above zero, and each wheat's gap to the top average on its true side of the noise, also after a tie. Each column of a report's table has its own places.
- A gap that equals the noise takes at least two places in bushels and three in tonnes, and the noise is printed as the same figure.
- Proved, in both units and for up to five full fields: a verdict's lead is the difference of the top two rounded averages, and is above zero. A wheat is starred exactly when its rounded gap to the top is no more than the rounded noise, and wins exactly when its lead is more.
- Proved: the noise is rounded to the nearest, unless a gap equals it. But it has already been rounded down, as above, so the printed figure can be under a textbook's in its last places.
- Only tested: that the places are the fewest, and that those are the numbers that get printed.
- Only tested: that the amounts in her first trial's words follow from its table, with each wheat on each quarter. Cricket's edge there is the difference of the top two true yields as they're printed, so 0.26 tonnes. The last chapter's dial has no table beside it, and converts the same 4 bushels to 0.27.

**Every amount of grain is in the chosen unit, and the unit changes no winner, star, dot, count or percentage.**
- A bushel an acre is 0.06725 tonnes a hectare, as the closing note says in either unit. A yield or an average is converted as it was harvested, and rounded once. Tonnes normally take two decimal places, and a half goes up.
- Every visit starts in bushels. Switching leaves her where she was, and isn't a step to undo.
- Proved: a harvest gets the same headline, stars and wheats still in the running in either unit. Converting a yield or an average gives its exact amount in that unit, rounded to the nearest with a half going up.
- Only tested: that every figure and sentence is in the chosen unit, including the verdict's, the chart's marks and the dials. Tests also switch there and back in every chapter, to see that the scores and her place stay as they were, and that the bushels come back the same.

**A trial is scored against the truly best wheat.**
- Proved: the best wheat has the highest true yield. A trial is marked right exactly when that wheat wins, and wrong exactly when another does. With no winner, it's marked "unclear, best on top" exactly when the best wheat is on top. At face value, it's right exactly when the best wheat is on top.
- Proved: the order of the dots has every trial once, from the best outcome to the worst.
- Only tested: the counts and percentages, that an empty field has none, and which chapters go by face value.

**Drawing a block costs her only the blocks that she draws on.**
- Proved: a plot that she picks joins her half-drawn block if they share a side, and otherwise starts a new one. Picking a plot again drops it and those picked after it. A drag adds the plots that can join, and passes over the rest. The fourth plot makes a block, which replaces just the blocks that it overlaps, and no other pick changes a block.
- Only tested: how pointers and keys become picks, Undo, saving, the keys that move the focus, and the count and outlines of fallow plots.

**The reader names a winner before the soil is revealed.**
- Proved: the soil starts hidden, and may be shown exactly when she has harvested and then named a wheat. Arranging, harvesting and naming each change nothing else. She can't rearrange after the harvest, or change her pick.
- Only tested: that the page goes by this, for the soil and for the rest of the story.

**Turning or resizing the window, or going to the switch and back, never changes which trial is on the stage.**
- The story scrolls so that she's as far through the staged chapter as she was, and it fills the window. So it is for the cover and the closing words. If only the height changes, by no more than the 120 pixels that a phone's bars may take, the words stay where they are.
- U takes the focus to the unit that isn't chosen, so that Enter switches, and U takes it back to the control that she left. Her first trial names the key, and it's shown beside the switch.
- Choosing a chapter on the trail puts the focus at its start, so Tab leads to its controls, and it stays on stage while she tabs among them. Tab from the stage's last control leads there too.
- Only tested: all of this, with windows of random shapes at random places in the story, and from every control of every chapter. The tests stand in for a phone's bars by changing the window's height, and no real phone has been tried.

**In a low window, the trail, the switch, the caption's row, the whole field and the whole verdict are in view together.**
- The lowest window that this holds for is 300 pixels high, and at least 640 wide. Both grow with the browser's type, to 960x450 when that's 24 pixels.
- The chart or table goes behind its button first, and then the field shrinks. The plots' tags are never under 10 pixels.
- Only tested: each chapter in the lowest window, and a long verdict at heights from there up, with type of 16, 20 and 24 pixels.

**A contrast theme hides nothing that the words point to.**
- The map, the dots and the chart's marks keep their colors, and so do their swatches. Words, rims and the band of noise take the theme's.
- Only tested, in Chromium's own light and dark themes.

The proofs don't rule out a crash. Some indexes and sums are only checked as the page runs, such as that a field has soil for every cell, and that the table of t is long enough. The claims also take the grid's rows and columns, and the four true yields, as the code defines them.

## What the brief left open

- Plots outside any block lie fallow, each with a thin outline, and the trial goes on with the complete blocks. With none, her score says "Nothing sown yet".
- A new block replaces every block that it overlaps. Undo brings them back.
- The first field was chosen to make each chapter's point for the wheats as they start, and the story admits that it's an awkward one. The other 499 weren't chosen. The orchard's two chapters open on the first field that fools her pattern.
- Until the chapter on noise, a trial is scored only by which wheat is on top. A tie counts as the best wheat not being on top.
- The fields and the best wheat are the same on every visit, and a reload starts the story over.
- Either button that shuffles again deals every shuffled layout afresh, so it also changes the later chapters' scores, hers and the surveyor's among them. The fields stay as they are.
- Where she can draw, T takes the focus to Undo among the drawing tools, and P takes it back to the plot that she left. Her blocks, her draft and the chapter stay as they were. In the last two chapters the tools float over the page while they have the focus. Among the reports the keys work whichever layout is shown, and P brings her blocks back. A touch screen names the keys only once one is used.
- The chart's key gives the noise, so that she can check the stars after a tie too.
- Below four blocks no lead is stated, so the averages keep their usual decimal places.
- The closest calls take four places in tonnes, since three could print a gap on the wrong side of the noise. Every step of that rule is one place further on than in bushels.
- A plot's tag and her first trial's table always have the usual places. Each figure is converted by itself, so in tonnes a row of that table can add up 0.01 out, which a line under it says. And two plots that differ can have the same tag.
- The chart keeps its ends in either unit, so only its marks move.
- The switch is above the map, beside the chapters' trail, where the open chart doesn't cover it. Each tab has its own unit.
- A report's first field is on the map until she picks another's heading. Another report, another number of fields or another chapter goes back to the first, and another layout doesn't. The caption ends with that field. On a small screen the open table covers the map, as the chart does.
- Her blocks, and nothing else, are saved in the browser and shared by its tabs. Undo goes back no further than a reload, or another tab's change. There's no Redo.

## Limits

- A phone can cut a caption short, so a report's may lose the number of the field that's on the map.
- On the narrowest phones, under about 360 pixels, the page scrolls sideways.

## The code

site/src/office has all that's concluded from a harvest, from the verdict's claims to its chart. Yields are kept and judged in tenths of a bushel per acre, and figures.stet converts them only to write them. The office can't open the page, so its views are tested in views/stage.tests, views/summary.tests and views/unit_switch.tests. The frame of a report's table is in views/summary.stet, since extra/data_table uses the browser, which the office may not. site/src/rules has the other rules and claims, and no vars or views. The layouts' lemmas are in its folder proofs. reader.stet and drawing.stet have the state, and site/src/views draws it. views/place.stet turns the chapters as she scrolls, and keeps her place as the window changes. views/focus.stet moves the focus between the stage and the story.

The scripts in test/ drive Chromium themselves, for what Stet's page tests can't show, such as large type and forced colors.

Of Stet's parts, it uses the look, extra/sortable, extra/data_table, extra/undo, icons, shortcuts and tooltips. It leaves two that might have fit. widgets/tabs shows one panel at a time, and rival layouts' scores have to be seen together. extra/sortable/dragging waits for a finger to rest and then carries one thing, while drawing a block has to start at once and gather several. The keys are named in plain `<kbd>` tags, since the shortcuts' KeyCaps asks the browser which platform it's on, and these keys are the same on all.
