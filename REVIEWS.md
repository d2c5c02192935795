# Reviews

## 2027-01-09, at a4122e7: no bug found

I read the rules and the page's code, and played the built page in Chromium, by mouse, keys and emulated touch. Most tries began from a save that was edited to have the Old Market won.

- **The journey.** About 1,000 random steps in two tabs: planting, taking and throwing away cuttings, seasons, travel, beginning again, Undo and reloads. The satchel, the question's count, the fresh dunes and each Undo matched a separate model.
- **The same play twice.** Twelve seasons, and the same twelve after beginning again with a reload or an Undo at each, gave the same save.
- **Doing it twice.** A double tap on Throw away, and on Begin this place again where a phone puts the question's own button under the finger. W and Ctrl+Z while the question is open.
- **Saved work.** A save cut short, full storage, a frozen tab, a tab brought back by Back after another had played on, and Start over and Undo with a letter on its way. Nothing was lost.
- **Size.** With 439 clumps, a season and the list of clumps each took under a second.

### For the owner to decide

README.md allows each of these, but the first two can cost a player good grass.

1. **Cuttings that don't fit can be stuck behind the others, even with an empty satchel.** Bring six to Gale Gap, plant them, pass two seasons, take two cuttings there, and begin again. The first two that were planted don't come back, and the question says that they "will wait until you begin again with room". Plant all six that you now hold, so that the satchel is empty, and begin again. The same six come back, including the two from Gale Gap, and the same two still wait. Only parting with other cuttings for good makes room. The page doesn't say which are waiting, or that they're gone once the place is won. The ticket says that the cuttings that were brought and planted go back, with no exception. Should the player choose, or the satchel hold more for a while?
2. **Whether a replanted cutting comes back depends on a free trip.** At Gale Gap, plant a cutting that you brought, take a cutting from it, and plant that. The question says that one will come back. Travel to the Old Market and back before planting the second, and it says two. Help doesn't explain this.
3. **The order of planting counts as part of the play.** The same nine plugs on the same plots, planted from south to north and not from north to south, left different sand after twelve seasons, and 20 clumps in place of 19. A player who repeats a belt may expect the same result.
4. **The satchel's notice can be out of date for its five seconds.** Take a cutting and at once undo it, throw one away or begin again. I saw "The satchel now holds 2 cuttings" beside "Satchel 6 of 6".

## 2027-01-09, at bed1e75: no bug found

A second look, at what the review above left out. I played the built page in Chromium, by mouse, keys and emulated touch.

- **A whole journey, with no edited save.** I won the three places in 19, 19 and 31 seasons, Salt Wells at the second try, and the last letter listed those figures.
- **The proved rules, as the page runs them.** About 180 seasons matched a separate model of the sand's total, each clump's growth or death, runners, seedlings, layers and roots, finds, plugs and the report. Where I opened Clumps first, its warnings came true.
- **Older builds.** Saves made by the pages of 23344b8, 1f5f099 and 3ed2901 opened, gave the same next season, and began again on their first dunes. A tab left open on either of the last two didn't overwrite a newer journey.
- **Keys and clicks.** Shortcuts with the focus on the switch, on the slider, on nothing and inside each of Clumps, Satchel, Road map and Help. Quick presses of the wind, a quick double tap on a plot, and a double click on a cutting's Plant at six window sizes.
- **Saved work.** Two damaged saves in turn were both kept. With storage blocked, the page said so and played on. Two tabs opened before any save played one game.
- **Size.** In year 101, with about 200 clumps, a season took a quarter of a second, and the save was 590 KB and reloaded. I also looked at windows from 320 to 1,440 pixels wide, and at dark mode.

### For the owner to decide

Each of these could be meant, but the first three lose something that the page can't bring back.

1. **A click that was meant for the game closes market day's letter unread.** Win, and go on clicking the dunes or **Let the wind blow** about once a second. The letter comes after three seconds, and the next click, being outside it, closes it for that win. It was up for 0.3 to 0.4 seconds. Fresh presses of Space or Enter on the wind's button do the same. You asked that closing it "in whatever way" should count, but a player who's still tending can miss the ending. Only undoing the win brings it again. Should it ignore clicks outside it, or its first second of input?
2. **One step in a second tab ends the first tab's Undo, even of Start over.** With all three markets won and two tabs open, start over in one, and press W in the other. Undo there takes back the season, and then Undo is disabled in both, with the journey gone. A test shows that it's deliberate, but README.md says only that Undo lasts "until you reload".
3. **A held Ctrl+Z runs away, and there's no Redo.** In autumn of year 3, with 48 clumps, I held it for 60 repeats, which is about two seconds. It was then spring of year 1 with no grass, and that was saved. W and T act once for each press. Should Undo too?
4. **The cutaway says little at Salt Wells.** It's scaled for a dune of at least 1,200 grains, and my tallest there was 552 on market day. In the row that I looked at, the layers were a few pixels thick, and no year had a label.
