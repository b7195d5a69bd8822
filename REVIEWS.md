# Reviews

Bugs 1, 2, 3, 6, 7 and 8 below have since been fixed. Bugs 4 and 5 are still open, and README.md gives them as limits. The owner has answered all six questions: those things stay as they are.

## 2027-01-08, at 28cb65b

I tried the built page in headless Chromium. Phones were emulated, and no screen reader was used.

- I stepped through all 500 fields or reports of 15 settings, in both units, and worked each out afresh from the plots' tags with an analysis of variance of my own. They included two and five pooled fields, one block pooled over three and four fields, four odd blocks, the dials' ends and some ties. Every tag in tonnes, average, star, headline, "Fooled" and count agreed.
- I drew by pointer and keys, used Undo, drew in two tabs, and reloaded with damaged saves. I also filled the storage, rearranged the wheats, harvested twice, switched units during the harvest and at each chapter's edge, and tabbed through the story. Those all worked.
- I tried some twenty window sizes, and changed the size partway through the story.

### Bugs, worst first

Each starts from a first visit: harvest, and name Bluejay.

**1. In tonnes, her first trial's words contradict its table.**
- Input: choose t/ha, and read "The field picked that one". Other arrangements and picks have the same figures.
- Right: the stated edge is what she gets by subtracting the table's top two true yields, as it is in bushels (64.0 − 60.0 = 4). README.md's rule is "Subtracting the printed figures never contradicts a star or the words", and the owner has called a lead that doesn't match its averages a fault before.
- Seen: "The best wheat is Cricket, by 0.27 tonnes a hectare", over true yields of 4.30 for Cricket and 4.04 for Amber, which are 0.26 apart. The line under the table only excuses "a row's sum".

**2. Turning a phone, or changing the window's height, throws her into another chapter.**
- Input: at 390x800, go to "Redraw the blocks", choose the surveyor's blocks, and step to field 8. Turn the phone to 844x390, and then back. Or do the same at 1280x800, and make the window 100 pixels taller.
- Right: she's still on field 8 of the surveyor's blocks, in that chapter. She hasn't scrolled or chosen anything, and turning a phone to see the field better is an ordinary thing to do.
- Seen: the story and the stage go back to "Then comes a wet streak", on "Field 1 of 500 · Square blocks". Turning back gives "Field 1 of 500 · Your blocks", so her field and layout are lost. Going from 1280x800 to 1920x1000 moves her two chapters back, and going to 1024x640 moves her two on. Her blocks are kept.

**3. On a low screen, the unit switch and the end of the verdict are out of sight.**
- Input: at 780x304, which is about what a phone on its side has under the browser's bars, scroll to "Redraw the blocks".
- Right: the switch is there "in every chapter", as the ticket says, and she can read the whole verdict.
- Seen: the switch and the chapters' trail are wholly above the top of the window, and the verdict's reasons are cut off in their first line. Scrolling doesn't help, since the stage stays put: the switch only shows back at the start of the story. At 915x330 and 844x340 it's about half hidden. The ticket's 844x390 is fine.

**4. On a phone, a report's caption loses the number of the field that's on the map.**
- Input: at 390x800, in "One field is not enough", choose the surveyor's blocks and step to report 10.
- Right: it ends "Field 10". README.md says that the caption ends with that field, and nothing else names it while the table is shut.
- Seen: "Report 10 of 500 · Our surveyor's blocks · Field…". Every report from 10 to 500 is cut short, with this machine's fonts.

**5. On the narrowest phones, the page scrolls sideways.**
- Input: at 320x568, go to "Plant it more than once".
- Right: the page fits the screen, as it does at 360 wide.
- Seen: the page is 355 pixels wide, as it also is on a screen of 344, and "8 plots each" runs off the right edge.

### For the owner to decide

- **Should the printed noise be the textbook's figure?** It can be a little under the least significant difference that the closing note says it is, by up to 0.025 bushels. Field 301 of "Know when you can't tell" prints 0.4514 tonnes, where a grower who works it out gets 0.452. About one printed noise in twenty differed from mine, and no star or winner did. The tickets' cases in which a gap equals the noise depend on this.
- **Should Clear be final after a reload?** Draw some blocks, Clear and reload, and Undo can't bring them back. A change in another tab ends Undo too. README.md says so, but the page doesn't warn her.
- **Is four blocks enough?** README.md's 19 wrong winners in 500, on the strongest orchard at an edge of 1, is right. No four of the ready-made blocks did worse, on any one flaw at its strongest. A full field of them had 9 at most.

## 2027-01-08, a second look, at 0bb28a9

The code is the same as above, so those five bugs are still open. I tried the released page in headless Chromium, where that review hadn't looked. Phones and contrast themes were emulated, and no screen reader was used.

- I checked the pictures against the figures. On 500 fields of each of two grounds, the soil map matched every plot's soil, and the chart's dots, bars and band stood where the scale says. So did the bars in tonnes, on one of them. Each of 167 clicked dots brought up a trial of its color.
- I tried the proved rules of drawing and blocks with 300 random taps, drags and Undos by mouse, and 300 by touch, against a model of my own. The blocks and picks agreed, and every block had each wheat once.
- I dragged the wheats into all 24 arrangements, and reshuffled 100 times. The scores bore out the story's words each time. Over 500 fields, neither kind of shuffle favored a wheat on any plot.
- Her blocks survived going Back to a tab, and waking a frozen one, after another tab had drawn. Drawing with storage blocked, 300 Undos in a row, and harvesting with a wheat lifted all worked. With the processor slowed six times, nothing that I timed took two seconds.
- I went through the story by keyboard alone, and tried dark mode, contrast themes and larger type.

I found no wrong figure or verdict, and no lost blocks.

### Bugs, worst first

They're numbered on from the last review's. Each starts from a first visit: harvest, and name Bluejay.

**6. By keyboard alone, going from a chapter's controls to the unit switch loses her place.**
- Input: this is the ticket's case 3 with no pointer, at 1280x800. Tab to "Our surveyor's blocks" in "Redraw the blocks", and press Enter. Tab to "252 right winner", and press Enter four times, for field 8. Shift+Tab to "t/ha", and press Enter.
- Right: "It's still that field and layout". The ticket says that the switch works by keyboard in every chapter, and that switching leaves her where she was.
- Seen: the switch is 60 presses away, and the story scrolls back with the focus. She arrives in "Your own trial", on "Your field · Four big plots". Tabbing forward ends there too. P and then Shift+Tab keeps the chapter, but swaps the surveyor's blocks for hers. From the last chapter's first dial it's 73 presses, and ends in "Your own trial" again. The case passes if she first clicks on the stage, as its test does.
- It's the same the other way. Press Enter on the trail's "Go to Now you be the ground", and Tab toward the dials. The fifth press throws her back to "Your own trial".

**7. In a contrast theme, the chart is empty.**
- Input: turn on forced colors, as Windows' contrast themes do, light or dark. At 1280x800, go to "Know when you can't tell".
- Right: she can see what the chapter tells her to look at: "each dot is a plot and each bar an average. The band of noise starts at the runner-up."
- Seen: there are no dots, bars or band, only the names, the figures and one dashed line. The soil's key and the counts lose their swatches, so nothing says which shade is rich or which dots are which. The chosen layout's "20% clear and right" is green and gray on the highlight color, and can hardly be read.

**8. With large type on a laptop, both ends of the stage are out of sight.**
- Input: set the browser's font size to 24, which is Chromium's "Very large". At 1366x657, which is about what a 1366x768 screen leaves for the page, go to "One field is not enough".
- Right: she can use the switch, step through the reports, and read the noise that the stars go by.
- Seen: the stage overruns the window by 72 pixels at each end, and stays put as she scrolls. The switch and the trail are wholly hidden, and the caption and its arrows nearly so. The table ends at Damson, without its Noise row or key. This is like bug 3, but in a window that's fine at the usual size of type. At 1280x800 the large type fits.

Bug 4 is also wider than it says: at 640x360, even report 1's caption ends "Your blocks · Fiel…".

### For the owner to decide

- **Should a swipe over the field redraw her blocks in "One field is not enough"?** In the earlier chapters that swipe scrolls the story, and this one's words don't mention drawing. At 844x390, one swipe up the sixth column replaced two squares with a column, left four plots fallow, and was saved. Undo brings them back, but it's off the screen in the chapter before.
- **Should the drawing tools follow a reader who isn't using keys?** At 390x800, tap "Rows" and scroll on to the next chapter. The tools, with Clear among them, float over the surveyor's score. README.md says that they float while they have the focus, but she never asked for them.
- **Should "Shuffle again" change the later chapters' scores?** It also deals her blocks and the surveyor's afresh, and neither the page nor README.md says so. Over 100 presses, the surveyor's 252 right winners that she's asked to match ranged from 248 to 296, and her squares' 79 from 63 to 100.
