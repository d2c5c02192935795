# Grass That Loves Burial

A slow game about dune grass, drawn on a 2D canvas. An old market lies under the sand, and you can't dig. Plant grass upwind of it: the grass takes the sand out of the wind and climbs up through the dune that it makes, and the hungry wind scours the market clear. A cutaway shows each year's layer, and the roots that grew through it. Then carry your best grass down the road to two more markets.

It's written in Stet, whose pages are experimental. It has been tried only in Chromium.

    stet run --watch    # serves the page, and needs Node 22.15 or later
    stet prove          # proves the claims
    stet test           # runs the tests, and needs Chromium for the page's

## How to play

1. Pick one of your three grasses, and plant a line of it across the wind, inside the stakes. While you aim, the page says how much sand that plot would get. On a touch screen, the first tap aims, and a second on the same plot does the job. In the Old Market's first season, it warns you off plots 18 to 22.
2. **Let the wind blow** to pass a season. **Forecast** marks where sand will settle and where it will go.
3. Click a clump to see how it's growing, and **Divide** or **Move** it, up to four times a season. A red mark means that it won't last the season where it is.
4. Autumn's seedlings usually differ from their parents. **Clumps** sorts them all by trait, so you can divide the best, and says which won't last the season.
5. Have the gate, both fountains and all six stalls clear at once, and it's market day. Steady tending takes about five years.
6. A letter comes to tell you so. Only **Keep tending** or Escape closes it, and neither does in its first two seconds, while the button is faded. A click or tap outside it does nothing.

**Help** lists the keys. Each press of W passes one season however long it's held, and so does Enter or Space on **Let the wind blow**. The whole journey is saved in the browser, and **Undo** goes back up to 60 steps until you reload. Each press of Ctrl+Z undoes one step, however long it's held. A step in a second tab ends the first tab's Undo, even of **Start over**. In a narrow window the map opens on the ground upwind, scrolls sideways, and follows the arrow keys and the lists.

## The journey

- **Take a cutting** needs a chore and 16 shoots. It splits the clump as dividing does, but the piece goes into the **Satchel**, where it doesn't change. It's planted like a plug, for no chore, or it can be thrown away. None can be taken while the satchel holds six or more. A variety that has died out in a place comes back there as one plug, whatever is in the satchel.
- A cutting belongs to the try that it was taken in, until that place is won. Before then it can't be planted in another place, though it travels with the rest. The refusal says why, and costs nothing.
- The road runs from the Old Market to Gale Gap, whose heavy sand calls for climb, and on to Salt Wells, whose thin wind calls for thrift. Closing a place's market day letter opens the road to the next. The **Road map** leads to any open place for nothing, except while a letter is owed, and travelling puts down the job in hand.
- Each place is a game of its own, with nine landmarks. It begins in spring of year 1 with nine plugs, and stands still while you're away. Only the satchel travels.
- Taking, planting or throwing away a cutting is one step for Undo, and so is travelling. **Start over** begins the whole journey again. A save from before the road opens as the Old Market, with an empty satchel.

### Beginning a place again

- Until a place has had its market day, the Road map offers **Begin this place again** while you're there. It asks first, and says how many cuttings will come back and how many will be thrown away.
- The place goes back to how you first found it, with the same dunes and the same winds to come, and a later win counts its seasons from there. No other place changes, and nor does the road. It puts down the job in hand, and is one step for Undo.
- The cuttings that you brought and planted there go back in the satchel as they were when you planted them, whatever became of their clumps. One that you threw away stays gone, and so does one that was already planted in a save from before this could be done.
- They all come back at once. If that makes more than six, the satchel holds them all, and shows how many, as in "8 of 6". Once the place is won, nothing comes back.
- A cutting that was taken there never counts as brought, whatever trips are made. It's thrown away if it's in the satchel, and goes with the rest of the grass if you planted it.
- An older save opens with its satchel as it was, and then follows these rules. Cuttings that were waiting for room in it count as planted.

### What good cuttings are worth

Each cell is 20 drawn games, and gives the wins within twelve years and the mean seasons that they took. site/src/rules/trials.tests plays them.

| Place | Pieces go near | Six cuttings with a 9 in its trait | Two cuttings of each inherited grass |
|-|-|-|-|
| Gale Gap (climb) | plot 13 | 20 wins, in 13.8 seasons | 20 wins, in 22.3 seasons |
| Gale Gap (climb) | plot 18 | 20 wins, in 11.6 seasons | 11 wins, in 22.4 seasons |
| Salt Wells (thrift) | plot 13 | 20 wins, in 31.1 seasons | 7 wins, in 42.0 seasons |
| Salt Wells (thrift) | plot 18 | 20 wins, in 27.8 seasons | 4 wins, in 39.5 seasons |

Every cutting has 20 shoots and a vigor of 85, and the grass and other traits of those with a 9 are drawn as a seedling's are. They go with the nine plugs in a line on plot 13. Then each chore divides the clump that has the most of the trait into the row that has the least grass.

## The rules

### Proved

These are proved in site/src/rules, and hold in every place. They cover what each job, season, trip and fresh beginning does to the game. What the page shows, and that its controls ask for the right thing, are only tested. So are Undo, Start over, reloading and following another tab, which replace the whole journey. Nothing is assumed, but a proof says nothing about a step that crashes, as one would if a count overflowed.

- **Sand is counted in whole grains, and enters or leaves only at the edges.** No plot holds less than none, and the map's total is always what it began with, plus what blew in, less what blew out. Only a gust brings sand in or takes it out. It follows an unbroken track from edge to edge, and changes no other plot. A slide changes only two plots that touch. Nothing that the caretaker does shifts a grain.
- **A clump divides its growth by how deeply it was buried.** In every season, each clump that survives is buried by the sand that fell on its own plot, and any that it was still under. It climbs just enough to get clear, or as far as it can, and spreads with all the rest. Given the same growth, deeper burial never means less climbing or more spreading.
- **A transplanted piece keeps exactly its parent's traits.** Dividing leaves the parent where it was, and gives the piece half of its shoots. Moving takes the whole clump, and leaves its plot empty. Neither loses a shoot or touches another clump.
- **Planting takes one plug of that grass or one cutting, and dividing or moving takes one chore.** A job succeeds just when there's that plug, cutting or chore, a clump that will do and a free, unpaved plot, and any cutting is from this place or one that's won. Otherwise it changes nothing. Each season brings four chores, and a variety that has died out comes back as one plug, whatever is in the satchel.
- **Grass weakens without fresh sand,** and gains vigor, up to 100, when it gets what it needs. A clump dies at no vigor, or if it ends a season under more than 50 grains that it couldn't climb through. Every other clump is still there afterward, with the same traits. Nothing grows on the paving.
- **A season turns out as it was forecast.** The sand is just what the forecast said, and the clumps that it dooms are the ones that die.
- **Seedlings are the only source of new traits.** A season brings no new clump but a spring's runner or an autumn's seedling. A full clump with a spread of 6 or more roots half of itself in the next plot each spring, unless it's left with no free plot beside it, and that piece has its parent's traits. At most three seedlings come up, each within two plots of a strong clump of its own variety, and within two points of that clump in every trait.
- **Each plot's layers add up to its sand, and lie in order of their years.** Fresh sand goes on top, marked with its year. It has a grass's roots in it just where a clump of that grass lived through the season, and climbed to within 50 grains of the top. Lost sand comes off the top, and nothing below is rewritten.
- **A season's report is true.** Its sand in and out are what crossed the edges, they match the change on the map, and it counts the starved, the smothered, the runners and the seedlings.
- **A landmark is found in the first season that leaves none of its three plots with over 60 grains,** and market day is the first that leaves all of that place's so.
- **Market day's letter is owed from the winning season until it's closed.** No season or job ends that, or makes it owed again, or changes the day of the win. Closing it changes nothing else in the game.
- **A cutting is never copied or lost, even by beginning again.** Until a place is won, nothing that's done there changes which cuttings from won places you have, in the satchel or due to come back, unless you throw one away. After beginning again the satchel holds exactly those, however many they are, each once and as it was brought. Those that were taken in the try go with it, and can't have been planted in another place. The counts in the question are only tested. A cutting that's planted in a place that's won, or is won later, stays there as its grass.
- **A cutting is a true piece of its clump.** Taking one succeeds just when there's a chore, a clump of 16 shoots and fewer than six in the satchel, and otherwise changes nothing. It has exactly its parent's traits and vigor, and half of its shoots, and records where it was taken. It doesn't change in the satchel, and is planted just as it is, for no chore. Taking or planting it neither makes nor loses a shoot.
- **A place is found exactly as it was left.** Nothing changes a place that the player isn't in, and travelling changes no place and no cutting. A new place begins in spring of year 1, with nine plugs, four chores and no grass.
- **A place that's begun again is just as it was first found.** Beginning again succeeds just when the place hasn't been won. No other place changes, the road is as open as it was, and no win is taken away. The same jobs and seasons, in the same order and with the same cuttings, turn out the same. Planting the same plots in another order may not. For the Old Market, it's only tested that the dunes it goes back to are those that the page first showed.
- **The road is open just as far as the letters have been closed.** Travel succeeds just when every earlier place has been won and its letter closed, and no letter is owed here.

### Checked when a save is read

A save that fails one of these checks, or can't be read at all, is set aside. The page says so, and a new game starts. The save's text is kept in the browser, under "game.unread", once the new game is saved.

- Its places are in the road's order, and each but the last is won, with its letter closed. The player is in one of them, and no other owes a letter. The cuttings in the satchel, and any that are remembered as planted, are alive and under no sand.
- In each place, the sand and layers add up, and the layers are in order. Every clump is alive, off the paving, and grew by no more than ten measures. There are at most four chores, and three plugs of each grass. No letter is owed without a win. No layer, find or report is from the future, and the report has no more sand than has ever blown. It's proved that play never breaks these.
- No place is later than the year 1,000,000,000, no plot is over 100,000 grains deep, and no more than 10^15 grains have blown in or out. It's only tested that a century's game stays far inside these limits, and that a game at them can be played. One that's played past them is set aside at the next reload.

A save that's edited within these rules is believed, even if no game could have led to it. Its layers have no limit, so one that's edited to have thousands is believed too, and can make the page slow.

### Only tested

- The wind's behavior: that grass collects sand, that the ground behind it is scoured, which way the wind veers, that steep sand slides, and that a tended belt can clear the market while bare sand doesn't.
- That without cuttings the Old Market turns out exactly as it did before there was a road. Three games of about ten years are compared with checksums from the earlier code.
- What good cuttings are worth, in the table above. That a first visit that's undone and made again finds the same dunes, and that older saves open: from before the road, from before a place could be begun again, and with cuttings waiting.
- What the proofs take as defined: which plots are on the edge, touch or are paved, where each place's landmarks stand, which season and year a date is, and the tuned numbers, such as how much sand a clump needs, how far it climbs and how much vigor it gains.
- That any seedlings come up, and that they can be better or worse than their parents.
- That a letter that's owed comes after three seconds, even after a reload, and counts the seasons up to the win. Once it's closed, in any tab, it stays closed through reloads and an Undo of later steps. Closing it isn't a step for Undo. A key, click or tap that begins before its two seconds are up doesn't close it, however long it's held, and nothing that it ignores reaches the game. Undoing the win takes it back, and winning again brings it again. A save from before the letter was kept owes none for a win that it has had.
- The page: that its controls do the job that they name on the plot that's previewed, and its figures, marks, advice and news of finds. The satchel and its one notice, the road map, the question before beginning again, the letters, the two taps and the warning. That a held key passes at most one season, and undoes at most one step. That the hint has room in a bar of one height, from 320 to 1,920 pixels wide, in the test browser's fonts. That every plot stays in the picture, and that the keyboard reaches the whole map and every tooltip. Saving, two tabs at once, and Undo, with its limit of 60 steps. Tests read pixels of the grass, a stall, each place's sand, the forecast and the cutaway, and work out the cutaway's scale and labels for 96 whole games. The rest of the artwork was checked only by eye, and the blowing dust is just an impression of the wind.

## Where the brief was silent

The brief gives the first three of the proved rules, and says that grass weakens without sand. Tickets gave the letter, the satchel, the road and beginning again. The other rules and numbers were decided here. So was this:

- A landmark that has been found can be buried again, and market day comes only once.
- Sand that's over 1,200 grains deep is drawn flatter than it is, so that every dune stays in the picture. The cutaway is always to scale.
- The cutaway is scaled for 1,200 grains. At Salt Wells it's scaled for 600, and then for the map's tallest dune as that grows to 1,200. The scale is the same in every row, unless that row has a dune of over 1,200. At Salt Wells it leaves room for the tallest grass, and a year whose band has no room away from roots is labeled over them.
- The cutaway has two limits. Dead roots may turn green when the same grass is planted right over them, unless rootless sand lies between. At the Old Market and Gale Gap, grass on a very tall dune can be cut off at the top.
- Moving a clump shakes off the sand that it had yet to climb through, and a new piece starts with none.
- The places share their seasons, and differ in how much sand a gust carries, how deep the desert is and how tall a dune can grow.
- Taking or throwing away a cutting puts down the job in hand. A held key or a double click throws away only one, and a held T takes only one. Only the latest notice of the satchel's count is shown. It has an OK button, since a toast without one can't be taken down.
- Cuttings that come back go at the top of the satchel, in the order that they were planted. The question counts as thrown away only those in the satchel. A cutting that can't be planted here is refused as soon as it's picked from the satchel. The question is withdrawn if another tab plays on.
- A pen taps as a finger does. A first tap on a plot that won't do is refused at once. The warning about plots 18 to 22 doesn't stop the job.

## The code

In site/src, rules/ has the game, with no vars or views. play.stet holds the page's state, views/ has the markup, and picture/ draws the canvases.

The page uses Stet's look, icons, dialog, toasts, tooltips, shortcuts, extra/data_table and extra/undo. It leaves extra/zoomable, whose arrow keys and double click would fight with choosing and planting plots, so a narrow screen scrolls the map instead.
