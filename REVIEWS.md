# Reviews

## 2027-01-08, at 28cb65b

I tried the built page in headless Chromium. Phones were emulated, and no screen reader was used.

- I stepped through all 500 fields or reports of 15 settings, in both units, and worked each out afresh from the plots' tags with an analysis of variance of my own. They included two and five pooled fields, one block pooled over three and four fields, four odd blocks, the dials' ends and some ties. Every tag in tonnes, average, star, headline, "Fooled" and count agreed.
- I drew by pointer and keys, used Undo, drew in two tabs, and reloaded with damaged saves. I also filled the storage, rearranged the wheats, harvested twice, switched units during the harvest and at each chapter's edge, and tabbed through the story. Those all worked.
- I tried some twenty window sizes, and changed the size partway through the story.

### Bugs, worst first

Each starts from a first visit: harvest, and name Bluejay.

**1. In tonnes, her first trial's words contradict its table.**
- Input: choose t/ha, and read "The field picked that one". Other arrangements and picks have the same figures.
- Right: the stated edge is what she gets by subtracting the table's top two true yields, as it is in bushels (64.0 − 60.0 = 4). README.md's rule is "Subtracting the printed figures never contradicts a star or the words", and the owner has called a lead that doesn't match its averages a fault before.
- Seen: "The best wheat is Cricket, by 0.27 tonnes a hectare", over true yields of 4.30 for Cricket and 4.04 for Amber, which are 0.26 apart. The line under the table only excuses "a row's sum".

**2. Turning a phone, or changing the window's height, throws her into another chapter.**
- Input: at 390x800, go to "Redraw the blocks", choose the surveyor's blocks, and step to field 8. Turn the phone to 844x390, and then back. Or do the same at 1280x800, and make the window 100 pixels taller.
- Right: she's still on field 8 of the surveyor's blocks, in that chapter. She hasn't scrolled or chosen anything, and turning a phone to see the field better is an ordinary thing to do.
- Seen: the story and the stage go back to "Then comes a wet streak", on "Field 1 of 500 · Square blocks". Turning back gives "Field 1 of 500 · Your blocks", so her field and layout are lost. Going from 1280x800 to 1920x1000 moves her two chapters back, and going to 1024x640 moves her two on. Her blocks are kept.

**3. On a low screen, the unit switch and the end of the verdict are out of sight.**
- Input: at 780x304, which is about what a phone on its side has under the browser's bars, scroll to "Redraw the blocks".
- Right: the switch is there "in every chapter", as the ticket says, and she can read the whole verdict.
- Seen: the switch and the chapters' trail are wholly above the top of the window, and the verdict's reasons are cut off in their first line. Scrolling doesn't help, since the stage stays put: the switch only shows back at the start of the story. At 915x330 and 844x340 it's about half hidden. The ticket's 844x390 is fine.

**4. On a phone, a report's caption loses the number of the field that's on the map.**
- Input: at 390x800, in "One field is not enough", choose the surveyor's blocks and step to report 10.
- Right: it ends "Field 10". README.md says that the caption ends with that field, and nothing else names it while the table is shut.
- Seen: "Report 10 of 500 · Our surveyor's blocks · Field…". Every report from 10 to 500 is cut short, with this machine's fonts.

**5. On the narrowest phones, the page scrolls sideways.**
- Input: at 320x568, go to "Plant it more than once".
- Right: the page fits the screen, as it does at 360 wide.
- Seen: the page is 355 pixels wide, as it also is on a screen of 344, and "8 plots each" runs off the right edge.

### For the owner to decide

- **Should the printed noise be the textbook's figure?** It can be a little under the least significant difference that the closing note says it is, by up to 0.025 bushels. Field 301 of "Know when you can't tell" prints 0.4514 tonnes, where a grower who works it out gets 0.452. About one printed noise in twenty differed from mine, and no star or winner did. The tickets' cases in which a gap equals the noise depend on this.
- **Should Clear be final after a reload?** Draw some blocks, Clear and reload, and Undo can't bring them back. A change in another tab ends Undo too. README.md says so, but the page doesn't warn her.
- **Is four blocks enough?** README.md's 19 wrong winners in 500, on the strongest orchard at an edge of 1, is right. No four of the ready-made blocks did worse, on any one flaw at its strongest. A full field of them had 9 at most.
