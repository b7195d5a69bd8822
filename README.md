# The Field Picks a Winner

This is a scrolling story in which a variety testing office shows growers why it plants so many little plots. Its reader is a grower who needn't know statistics. She sees the soil decide a trial of her own, and then sees repeated plots, shuffling and blocks prevent that.

## Running it

It's written in Stet, whose pages are experimental, and has only been tried in Chromium. It needs no server of its own. This serves it at http://127.0.0.1:8080:

    stet run --watch

These prove the claims, run the tests, and write the site to site/dist. The tests need Chromium and Python 3, and take about ten minutes.

    stet prove
    stet test --scripts
    stet release

## A first visit

1. Press "Plant your field", leave the wheats where they are, and press "Harvest the field". Amber yields 59.3 bushels an acre, Bluejay 67.8, Cricket 59.7 and Damson 60.0.
2. Name Bluejay, and the soil appears. Cricket is really the best wheat, by 4 bushels, but Bluejay's ground was worth 7.7.
3. Scroll on. Each layout is now tried on 500 fields, and you can click a dot to see its trial. In "Know when you can't tell" there's no clear winner, since Cricket's lead of 2.1 is within the noise of 6.4. In "Compare neighbors", blocks cut the noise to 3.1, and Cricket wins by 5.7.
4. In "Redraw the blocks", the squares find 79 right winners and the office's surveyor finds 252. Drag, tap or use the arrow keys and Space to fence your own blocks along the wet streak.
5. In "One field is not enough", pooling four fields takes the squares to 420. In the last chapter you make up the ground, and try to fool each layout.

## What's proved, in brief

It's proved that every block has each wheat once, that layouts tried on one set of fields meet the same soil, and that a verdict depends only on the harvest. It's also proved that a wheat wins exactly when its lead is beyond the noise, and that rounding and the unit never change a winner or a star.

The size of the noise and the fairness of the shuffles are only tested. So is everything on the screen: that the page passes on her choices, and shows the right answer in the right words.

The proofs don't rule out a crash. Some indexes and sums are only checked as the page runs, such as that the table of t is long enough. The claims also take the grid's rows and columns, and the four true yields, as the code defines them.

## The rules

A rule is only tested unless it's marked as proved, or as checked by the compiler. A *layout* is a way to sow a field. The *noise* is the biggest lead that's put down to chance. The *stage* shows the field and its verdict, under the *trail* of chapters.

### The story

**She names a winner before the soil and the rest of the story are revealed.**
- Proved: the soil starts hidden, and may be shown exactly when she has harvested and then named a wheat. Arranging, harvesting and naming each change nothing else. She can't rearrange after the harvest, or change her pick.
- The fields and the best wheat are the same on every visit, and a reload starts the story over.
- The first field was chosen to make each chapter's point for the wheats as they start, and the story admits that it's an awkward one. The other 499 weren't chosen. The orchard's two chapters open on the first field that fools her pattern.

### Layouts and soils

**Every complete block contains each variety exactly once, and shuffling stays within blocks.**
- Proved: a block is four different plots in one piece, and no plot is in two blocks, however they're drawn. Each trial of a blocked layout deals out each block's own plots, one to each wheat.
- Proved: no layout sows a plot twice. A pattern or a shuffle of the whole field sows every plot, and gives each wheat as many. A pattern repeats the arrangement that it's given.
- Each block and each trial is shuffled fairly, and by itself. Either shuffle button deals every shuffled layout afresh on the same fields, so it also changes later scores, including hers and the surveyor's.

**Competing layouts are tested on the same soils.**
- Proved: layouts that are tried on one set of fields each get one outcome for every field, and their trials with the same number have the same soil and luck.
- Proved: a plot yields its wheat's true yield, plus the average soil and luck of its own ground, and nothing else has a say. A wheat's total is the sum of its own plots.
- Checked by the compiler: only study.stet can grow a field from a seed, and only reader.stet can ask it for the 500.
- It's only tested that a chapter gives all its layouts the same fields, and how patches, orchards and streaks become soil.

### The verdict

**The verdict uses only harvested yields.**
- Proved: the noise and the verdict depend only on the yields, and on whether they grew in blocks. The words depend only on those and the unit. A harvest counts as blocked exactly when it was sown in blocks.
- Checked by the compiler: the verdict, its words and view, the chart and a report's figures are in site/src/office, which can reach neither the rest of the page nor the browser. Nor can the layouts call the code that knows the soil, the true yields or the best wheat. package.stet can't limit who reads a constant, so none of those is one.
- The page hands that folder just the harvest on its plots, the unit, and whether the chapter goes by face value.

**There's no clear winner when differences are within the estimated noise.**
- The first three chapters ignore the noise and go by *face value*, for which one plot of each wheat is enough. After that, a winner needs four plots of each wheat, so four blocks. With fewer, the page says so, and has no lead or band of noise.
- Proved: the headline says that a wheat wins exactly when it leads every other by more than the noise, and otherwise says "No clear winner". So a winner is a wheat that passes the runner-up by that much, as the chart's band shows. No wheat wins on a tie, or with fewer than four plots. At face value, the headline names the wheat that's on top, or a tie.
- The noise is the least significant difference at 5%, rounded down to a tenth of a bushel in a wheat's total. The proofs would hold for any size, even one that no wheat could beat. So tests compare it with a textbook analysis of variance, for up to 40 blocks.
- Among equal wheats that are shuffled over a full field, under 5% of trials name a winner. Four blocks can still be fooled: on the strongest orchard, at an edge of 1, four squares name a wrong winner in 19 trials of 500.

**A star marks each wheat that's still in the running.**
- Proved: wherever there's a noise, a wheat is starred exactly when no other leads it by more than that, and wins exactly when it alone is starred. A wheat without a star yielded less than each that has one. There are no stars at face value or below four blocks.
- Proved: a verdict has a sentence on who's still in the running exactly when there's a noise and no winner. That it names the starred wheats is only tested.
- The chart's key gives the noise, so that she can check the stars after a tie too.

### Scores

**A trial is scored against the truly best wheat.**
- Proved: the best wheat has the highest true yield. A trial is right exactly when that wheat wins, and wrong exactly when another does. With no winner, as below four blocks, it's unclear, and it's "best on top" exactly when the best wheat is. At face value, it's right exactly when the best wheat is on top, so a tie is wrong.
- Proved: the dots' order has every trial once, from the best outcome to the worst. The counts and percentages are only tested.
- An empty field has no counts or percentage, and its score says "Nothing sown yet".

### Reports

**A report uses each harvested plot of its own fields once, and nothing else.**
- Only "One field is not enough" has reports. There are always 500, and each judges one to five fields as one trial of all their blocks. Report 7 has field 7 and those that follow, and field 1 follows field 500.
- Proved: a report's fields follow one another, none comes twice, and every layout gets the same ones. Each is sown and harvested just as it is by itself. Pooling joins their blocks and nothing else, so a wheat's total is the sum of its plots in them. A report's outcome is that of the pooled harvest, and with one field it's that field's own.
- A report's first field is on the map until she picks another's heading, and the caption ends with that field. Another report, number of fields or chapter goes back to the first, and another layout doesn't.

### Figures and units

**Subtracting the printed figures never contradicts a star or the words.**
- A verdict's figures take one to three decimal places in bushels, and two to four in tonnes. They take the fewest that show any stated lead above zero, and each wheat's gap to the top on its true side of any noise, also after a tie. Each column of a report's table has its own places.
- A gap that equals the noise takes at least two places in bushels and three in tonnes, and the noise is printed as the same figure.
- Proved, in both units and for up to five full fields: a verdict's lead is the difference of the top two rounded averages, and is above zero. A wheat is starred exactly when its rounded gap to the top is no more than the rounded noise, and wins exactly when its lead is more. That those are the numbers that get printed is only tested.
- Proved: the noise is rounded to the nearest, unless a gap equals it. But it has already been rounded down, as above, so it can be under a textbook's in its last places.
- A plot's tag and her first trial's table always have one place in bushels and two in tonnes. Each figure is converted by itself, so in tonnes two plots that differ can have the same tag, and a row of that table can add up 0.01 out, as a line under it says.
- The amounts in her first trial's words follow from its table, wherever she puts the wheats. So Cricket's edge there is 0.26 tonnes, though the last chapter's dial converts the same 4 bushels to 0.27.

**Every amount of grain is in the chosen unit, and the unit changes no winner, star, dot, count or percentage.**
- A switch chooses bushels per acre or tonnes per hectare. A bushel an acre is 0.06725 tonnes a hectare, as the closing note says in either unit. The chart's marks move, and its ends don't.
- Proved: a harvest gets the same headline, stars and wheats still in the running in either unit. Converting a yield or an average gives its exact amount, rounded once to the nearest, with a half going up.
- Each tab has its own unit, which starts as bushels. Switching leaves her where she was, and isn't a step to undo.

### Drawing blocks

**Drawing a block costs her only the blocks that she draws on.**
- Proved: a plot that she picks joins her half-drawn block if they share a side, and otherwise starts a new one. Picking a plot again drops it and those picked after it. A drag adds the plots that can join, and passes over the rest. The fourth plot makes a block, which replaces just the blocks that it overlaps, and no other pick changes a block. How pointers and keys become picks is only tested.
- Plots outside any block lie fallow, each with a thin outline. The page counts them, and the trial goes on with the complete blocks.
- Her blocks, and nothing else, are saved in the browser and shared by its tabs.
- Undo brings back the blocks that were replaced, but goes back no further than a reload, or another tab's change. There's no Redo.

### The keyboard

**Going to the switch and back never changes which trial is on the stage.**
- U takes the focus to the unit that isn't chosen, so that Enter switches, and U takes it back to the control that she left. Her first trial names the key, and it's shown beside the switch.
- Where she can draw, T takes the focus to Undo among the drawing tools, and P takes it back to the plot that she left, keeping her blocks, her draft and the chapter. In the last two chapters the tools float over the page while they have the focus. Among the reports the keys work whichever layout is shown, and P brings her blocks back.
- Choosing a chapter on the trail puts the focus at its start, so Tab leads to its controls, and it stays on stage while she tabs among them. Tab from the stage's last control leads there too.
- A touch screen names the keys only once one is used.

### Windows and themes

**Turning or resizing the window never changes which trial is on the stage.**
- The story scrolls so that she's as far through the staged chapter as she was, and it fills the window. So it is for the cover and the closing words. If only the height changes, by no more than the 120 pixels that a phone's bars may take, the words stay where they are.
- Tests stand in for those bars by changing the window's height. No real phone has been tried.

**In a low window, the trail, the switch, the caption's row, the whole field and the whole verdict are in view together.**
- That holds down to 300 pixels high, in a window at least 640 wide. Both grow with the browser's type, to 960x450 when that's 24 pixels.
- The chart or table goes behind its button first, and then the field shrinks. The plots' tags are never under 10 pixels.
- On a small screen the open chart or table covers the map, but not the switch, which is above it beside the trail.

**A contrast theme hides nothing that the words point to.**
- The map, the dots and the chart's marks keep their colors, and so do their swatches. Words, rims and the band of noise take the theme's. Only Chromium's own themes are tested.

## Limits

- A phone can cut a caption short, so a report's may lose the number of the field that's on the map.
- On the narrowest phones, under about 360 pixels, the page scrolls sideways.

## The code

The Stet files are in site/src, and package.stet says which may use which.

- The folder office has all that's concluded from a harvest. verdict.stet judges it, wording.stet words the verdict, and findings.stet shows it. Yields stay in tenths of a bushel per acre until figures.stet writes them.
- The folder rules has the other rules and claims, and no vars or views. story.stet says what each chapter is like, and the layouts' lemmas are in rules/proofs.
- reader.stet and drawing.stet have the state, and the folder views draws it. views/summary.stet frames a report's table, since extra/data_table uses the browser.
- views/place.stet turns the chapters as she scrolls and keeps her place, from what views/sight.stet measures. views/keys.stet has the keys that work across the page, and views/focus.stet moves the focus for them.
- site/window_sizes.css has every threshold of the window's size, and lists the numbers that must move together.

Tests are beside the file that they check, and share the steps in steps.tests. The office can't open the page, so its views are tested in views/findings.tests and views/summary.tests. The stage's fit is in views/stage_fit.tests. The scripts in test/ drive Chromium for what page tests can't show, such as large type. Keep spec functions and slow models, such as `is_clear_winner` and `textbook_noise`, apart from the code that they check.

Of Stet's parts, the page uses the look, extra/sortable, extra/data_table, extra/undo, icons, shortcuts and tooltips. It leaves widgets/tabs, since rival scores have to be seen together. It leaves extra/sortable/dragging, which waits for a finger to rest and carries one thing, while a block starts at once and gathers several. It leaves KeyCaps, since its keys are the same on every platform.
