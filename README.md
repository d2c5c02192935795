# Grass That Loves Burial

This is a slow game about dune grass, drawn on a 2D canvas. An old market lies under the sand, and you can't dig. So you plant grass upwind of it. The grass takes the sand out of the wind and climbs up through the dune that it makes, and the hungry wind scours the market clear. A cutaway shows each year's layer, and the roots that grew through it. Then you carry your best grass down the road to two more markets.

## Start it and play

The game is written in Stet, whose pages are experimental, and it has been tried only in Chromium.

    stet run --watch    # serves the page, and needs Node 22.15 or later
    stet prove          # proves the claims
    stet test           # runs the tests, and needs Chromium for the page's

### A first year

Each new game has its own dunes, and these steps work in all of them. Keep the pointer off the dunes, since it aims too.

1. Press **1** to take up Widow's Ladder, and press **Up** five times. Then press **Down** and **Enter**, three times over, to plant its three plugs.
2. Press **2** for Camel Lace, and plant its three in the same way. Then do so with **3**, for Red Patience. You now have a line across the wind, on plot 14 of rows 7 to 15.
3. Press **W** twice to let the wind blow. It's autumn, and the card beside the dunes shows how your last Red Patience has climbed and spread.
4. Press **D**, **Down** and **Enter** to divide that clump. Its piece lengthens the line, and you have three chores left.
5. Press **W**, and three seedlings come up. Press **W** again for the winter's gale.

It's now spring of year 2, and the cutaway shows the year's sand with roots running through it. The sand may have smothered your Camel Lace, but the other two grasses are alive. None of the market is clear yet. Clearing its gate, both fountains and all six stalls takes about five years of steady tending.

### From there on

Click a clump to **Divide** it, **Move** it or **Take a cutting**, and click a plot inside the stakes to plant. While you aim, the page says how much sand that plot would get. A red mark means that a clump won't last the season, and **Forecast** marks where sand will settle and where it will go. **Clumps** sorts your grass by trait, so that you can divide the best, and says which won't last. **Help** lists the keys.

## The rules

Each rule is listed as proved or as only tested. The proofs hold in every place, and cover what each job, season, trip and fresh beginning does to the game. They assume nothing, but say nothing about a step that crashes, as one would if a count overflowed.

Some things are definitions to the proofs, and are only tested. Those are which plots are on the edge, touch or are paved, where the landmarks stand, which season and year a date is, and the tuned numbers, such as how much sand a clump needs, how far it climbs and how much vigor it gains.

### Sand

These rules are proved.

- Sand is counted in whole grains, and no plot holds less than none. The map's total is what it began with, plus what blew in, less what blew out.
- Only a gust brings sand in or takes it out. It follows an unbroken track from edge to edge, and changes no other plot. A slide changes only two plots that touch. Nothing that you do shifts a grain.
- Each plot's layers add up to its sand, and lie in order of their years. Fresh sand goes on top, marked with its year. It has a grass's roots in it just where a clump of that grass lived through the season, and climbed to within 50 grains of the top. Lost sand comes off the top, and nothing below is rewritten.
- A season leaves the sand just as it was forecast, and the clumps that the forecast dooms are the ones that die.
- A season's report gives the sand that crossed the edges, which matches the change on the map. It counts the starved, the smothered, the runners and the seedlings.

The wind's behavior is only tested. Grass collects sand, the ground behind it is scoured, and steep sand slides. The wind veers north in spring and south in autumn. A tended belt can clear the market, and bare sand doesn't.

### Grass

These rules are proved.

- A clump is buried by the sand that fell on its own plot, and any that it was still under. It climbs just enough to get clear, or as far as it can, and spreads with the rest of its growth. Given the same growth, deeper burial never means less climbing or more spreading.
- Grass weakens without fresh sand, and gains vigor, up to 100, when it gets what it needs. A clump dies at no vigor, or if it ends a season under more than 50 grains. Every other clump lives on with the same traits. Nothing grows on the paving.
- A season brings no new clump but a runner or a seedling. Each spring, a full clump with a spread of 6 or more roots half of itself in the next plot, unless it's left with no free plot beside it. That runner has its parent's traits.
- Seedlings are the only source of new traits. At most three come up, and only in autumn. Each is within two plots of a strong clump of its own variety, and within two points of it in every trait.

It's only tested that any seedlings come up, and that they can be better or worse than their parents.

### Jobs

These rules are proved.

- A place begins in spring of year 1, with no grass and three plugs of each variety. Each season brings four chores. A variety that has died out there comes back as one plug, whatever is in the satchel.
- Planting takes one plug of that grass or one cutting, and no chore. Dividing or moving takes one chore. A job succeeds just when you have that to spend, any clump or cutting that it uses will do, and the plot is free and unpaved. Otherwise it changes nothing.
- Dividing needs 16 shoots. It leaves the parent where it was, and gives the piece half of them. Moving takes the whole clump, and leaves its plot empty.
- A transplanted piece keeps exactly its parent's traits, and starts with no sand over it. No shoot is lost, and no other clump is touched.

### Market day

These rules are proved.

- A landmark is found in the first season that leaves none of its three plots with over 60 grains, though it can be buried again. Market day is the first season that leaves all of a place's nine so. It wins the place, and comes only once.
- A letter is owed from the winning season until it's closed, and never again. Closing it changes nothing else in that place.

These rules are only tested.

- The letter comes after three seconds, even after a reload, and counts the seasons up to the win.
- Only **Keep tending** or Escape closes it, and a click or tap outside it does nothing. For its first two seconds the button is faded, and a press that begins then doesn't close it, however long it's held. Nothing that it ignores reaches the game.
- Closing it isn't a step for Undo. Once it's closed in any tab, it stays closed through reloads and an Undo of later steps. Undoing the win takes it back, and winning again brings it again.

### The road

The road runs from the Old Market to Gale Gap, whose heavy sand calls for climb, and on to Salt Wells, whose thin wind calls for thrift. Each place is a game of its own. They share their seasons, and differ in how much sand a gust carries, how deep the desert is and how tall a dune can grow.

These rules are proved.

- You can travel to a place, by the **Road map**, just when every earlier one has been won and its letter closed, and no letter is owed where you are.
- Travelling costs nothing, and changes no place and no cutting. Only the satchel goes with you, and a place stands still while you're away.

It's only tested that a first visit that's undone and made again finds the same dunes.

### Cuttings

Until a place is won, your play there is a *try*. A cutting that's taken in a try belongs to it, whatever trips you make, and a cutting from a place that's won is *for keeps*. These rules are proved.

- Taking a cutting succeeds just when there's a chore, a clump of 16 shoots and fewer than six in the **Satchel**, and otherwise changes nothing. It takes the chore, and splits the clump as dividing does. The cutting has its parent's traits and vigor, and records where it was taken.
- A cutting doesn't change in the satchel. It can be thrown away, or planted just as it is, and no shoot is made or lost on the way.
- A try's cutting travels with the rest, but can be planted only in its own place.
- No cutting is copied or lost. Nothing that you do in a try, short of winning or throwing one away, changes which you have for keeps, in the satchel or due to come back. One that's planted in a place that's won, or is won later, stays there as its grass.

What good cuttings are worth is only tested. Each cell below is 20 drawn games, and gives the wins within twelve years and the mean seasons that they took.

| Place | Pieces go near | Six cuttings with a 9 in its trait | Two cuttings of each inherited grass |
|-|-|-|-|
| Gale Gap (climb) | plot 13 | 20 wins, in 13.8 seasons | 20 wins, in 22.3 seasons |
| Gale Gap (climb) | plot 18 | 20 wins, in 11.6 seasons | 11 wins, in 22.4 seasons |
| Salt Wells (thrift) | plot 13 | 20 wins, in 31.1 seasons | 7 wins, in 42.0 seasons |
| Salt Wells (thrift) | plot 18 | 20 wins, in 27.8 seasons | 4 wins, in 39.5 seasons |

Every cutting has 20 shoots and a vigor of 85, and those with a 9 have their grass and other traits drawn as a seedling's are. They go with the nine plugs in a line on plot 13. Then each chore divides the clump that has the most of the trait into the row that has the least grass.

### Beginning a place again

These rules are proved.

- You can begin the place where you are again just while it isn't won. It goes back to how you first found it, with the same dunes and the same winds to come, and its seasons count from there. No other place changes, the road is as open as it was, and no win is taken away.
- The same jobs and seasons, in the same order and with the same cuttings, then turn out the same. Planting the same plots in another order may not.
- The cuttings for keeps that you planted in the try all come back, once each and as they were planted, whatever became of their clumps. They go at the top of the satchel in the order of their planting, even if that makes more than six.
- The try's own cuttings are thrown away, or go with its grass if you planted them. One that you threw away stays gone.

These rules are only tested.

- The Road map offers **Begin this place again**, and asks first. The question says how many cuttings will come back, and how many in the satchel will be thrown away. It's withdrawn if another tab plays on.
- The dunes that the Old Market goes back to are those that the page first showed.

### Undo and saves

These rules are only tested.

- **Undo** goes back up to 60 steps, until you reload. A step is a job, a season, a trip, taking or throwing away a cutting, beginning a place again, or **Start over**, which begins the whole journey again.
- The whole journey is saved in the browser, and every tab follows it. A step in a second tab ends the first tab's Undo, even of Start over.
- A save from before the road opens as the Old Market, with an empty satchel. One from before the letter was kept owes none for a win that it has had.
- Other older saves open with their satchels as they were. Cuttings that were waiting for room count as planted, but any that were planted before a place could be begun again don't come back.
- Without cuttings, the Old Market turns out exactly as it did before the road. Three games of about ten years are compared with checksums from then.

A save is checked as it's read. If it fails a check or can't be read, it's set aside, the page says so, and a new game starts. Its text is kept in the browser under "game.unread" once the new game is saved. It's proved that play never breaks the first two of these checks.

- The places are in the road's order, and each but the last is won, with its letter closed. You're in one of them, and no other owes a letter. Every cutting, in the satchel or remembered as planted, is alive and under no sand.
- In each place, the sand and layers add up, and the layers are in order. Every clump is alive, off the paving, and grew by no more than ten measures. There are at most four chores, and three plugs of each grass. No letter is owed without a win. No layer, find or report is from the future, and the report has no more sand than has ever blown.
- No place is later than the year 1,000,000,000, no plot is over 100,000 grains deep, and no more than 10^15 grains have blown in or out. It's only tested that a century's game stays far inside these limits, and that a game at them can be played. One that's played past them is set aside at the next reload.

An edited save that passes is believed, even if no game could have led to it. Layers have no limit, so a save with thousands can make the page slow.

### The page

The page is only tested. That covers its figures, marks, advice and news of finds, that each control does the job that it names on the plot that's previewed, and these rules.

- Every step puts down the job in hand, except that planting a plug takes up the next of that grass. A refusal says why, and leaves the job in hand. A cutting that can't be planted here is refused as soon as it's picked from the satchel.
- However long it's held, W passes one season, and so does Enter or Space on **Let the wind blow**. A held Ctrl+Z undoes one step, and a held T takes one cutting. A held key or a double click throws away only one.
- With a job in hand, a first tap aims, and a second on the same plot does the job. A first tap on a plot that won't do is refused at once. A pen taps as a finger does, though no test has one.
- In the Old Market's first season, a warning steers you off plots 18 to 22, but doesn't stop the job.
- An overfull satchel reads as in "8 of 6". Only the latest notice of the satchel's count is shown, with an OK button so that it can be taken down.
- The keyboard reaches the whole map and every tooltip. In a narrow window the map opens on the ground upwind, scrolls sideways, and follows the arrow keys and the lists. The hint has room in a bar of one height from 320 to 1,920 pixels wide, in the test browser's fonts.
- On the map, sand that's over 1,200 grains deep is drawn flatter than it is, so that every plot stays in the picture.
- The cutaway is always to scale, and is scaled for 1,200 grains. At Salt Wells it's scaled for 600, and then for the map's tallest dune as that grows to 1,200. Every row has the same scale, unless it has a dune of over 1,200.
- At Salt Wells, the cutaway leaves room for the tallest grass, and a year whose band has no room away from roots is labeled over them.

The cutaway has two limits. At the Old Market and Gale Gap, grass on a very tall dune can be cut off at the top. Dead roots may turn green when the same grass is planted right over them, unless rootless sand lies between.

Tests read pixels of the grass, a stall, each place's sand, the forecast and the cutaway, and work out the cutaway's scale and labels for 96 whole games. The rest of the artwork was checked only by eye, and the blowing dust is just an impression of the wind.

## Where things are in the code

SPEC.md is the owner's brief, and the program is in site/src.

- **rules/** has the game and its claims, with no vars or views. journey.stet holds the road and the satchel, game.stet one place, meadow.stet and meadow/ its grass, and sand.stet and wind.stet its sand. refusal.stet lists why something can be refused, and save.stet reads a save.
- **play.stet** holds the page's state and takes each step. keyboard.stet has the keys, and words.stet and guide.stet have what the page says.
- **app.stet** and **views/** have the markup, and **picture/** draws the two canvases.
- **Tests** sit beside their modules, and rules/trials.tests plays the games in the table above. Shared helpers go in four files that hold no tests. rules/samples.tests has things to start from, rules/caretakers.tests has ways to play, rules/sample_saves.tests has the text of saves, and visitor.tests has steps on the page.

Keep each spec function and test model apart from the code that it checks, so that one slip can't be in both. After changing a type that's saved, run `stet accept` and commit saved/.

The page uses Stet's look, icons, dialog, toasts, tooltips, shortcuts, extra/data_table and extra/undo. It leaves extra/zoomable, whose arrow keys and double click would fight with choosing and planting plots.
