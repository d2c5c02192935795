# Reviews

## 2027-01-09, at a4122e7: no bug found

I read the rules and the page's code, and played the built page in Chromium, by mouse, keys and emulated touch. Most tries began from a save that was edited to have the Old Market won.

- **The journey.** About 1,000 random steps in two tabs: planting, taking and throwing away cuttings, seasons, travel, beginning again, Undo and reloads. The satchel, the question's count, the fresh dunes and each Undo matched a separate model.
- **The same play twice.** Twelve seasons, and the same twelve after beginning again with a reload or an Undo at each, gave the same save.
- **Doing it twice.** A double tap on Throw away, and on Begin this place again where a phone puts the question's own button under the finger. W and Ctrl+Z while the question is open.
- **Saved work.** A save cut short, full storage, a frozen tab, a tab brought back by Back after another had played on, and Start over and Undo with a letter on its way. Nothing was lost.
- **Size.** With 439 clumps, a season and the list of clumps each took under a second.

### For the owner to decide

README.md allows each of these, but the first two can cost a player good grass.

1. **Cuttings that don't fit can be stuck behind the others, even with an empty satchel.** Bring six to Gale Gap, plant them, pass two seasons, take two cuttings there, and begin again. The first two that were planted don't come back, and the question says that they "will wait until you begin again with room". Plant all six that you now hold, so that the satchel is empty, and begin again. The same six come back, including the two from Gale Gap, and the same two still wait. Only parting with other cuttings for good makes room. The page doesn't say which are waiting, or that they're gone once the place is won. The ticket says that the cuttings that were brought and planted go back, with no exception. Should the player choose, or the satchel hold more for a while?
2. **Whether a replanted cutting comes back depends on a free trip.** At Gale Gap, plant a cutting that you brought, take a cutting from it, and plant that. The question says that one will come back. Travel to the Old Market and back before planting the second, and it says two. Help doesn't explain this.
3. **The order of planting counts as part of the play.** The same nine plugs on the same plots, planted from south to north and not from north to south, left different sand after twelve seasons, and 20 clumps in place of 19. A player who repeats a belt may expect the same result.
4. **The satchel's notice can be out of date for its five seconds.** Take a cutting and at once undo it, throw one away or begin again. I saw "The satchel now holds 2 cuttings" beside "Satchel 6 of 6".
