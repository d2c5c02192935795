# Grass That Loves Burial

A slow game about dune grass, drawn on a 2D canvas. An old market lies under the sand, and you can't dig. Plant grass upwind of it: the grass takes the sand out of the wind and climbs up through the dune that it makes, and the hungry wind scours the market clear. A cutaway shows each year's layer, and the roots that grew through it.

It's written in Stet, whose pages are experimental. It has been tried only in Chromium.

    stet run --watch    # serves the page, and needs Node 22.15 or later
    stet prove          # proves the claims
    stet test           # runs the tests, and needs Chromium for the page's

## How to play

1. Pick one of your three grasses, and plant a line of it across the wind, inside the stakes. While you aim, the page says how much sand that plot would get.
2. **Let the wind blow** to pass a season. **Forecast** marks where sand will settle and where it will go.
3. Click a clump to see how it's growing, and **Divide** or **Move** it, up to four times a season. A red mark means that it won't last the season where it is.
4. Autumn's seedlings differ from their parents. **Clumps** sorts them all by trait, so you can divide the best.
5. Have the gate, both fountains and all six stalls clear at once, and it's market day. Steady tending takes about five years.

**Help** lists the keys. The game is saved in the browser, and **Undo** goes back up to 60 steps until you reload. On a phone, the map scrolls sideways.

## The rules

These are proved, in site/src/rules. A proof says nothing about a call that panics, as one would if a count overflowed.

- **Sand is counted in whole grains, and enters or leaves only at the edges.** No plot holds less than none, and the map's total is always what it began with, plus what blew in, less what blew out. A gust follows an unbroken track from edge to edge, and changes no other plot. A slide changes only two plots that touch. Planting, dividing and moving shift no sand.
- **A clump divides its growth by how deeply it was buried.** It climbs just enough to get clear, or as far as it can, and spreads with all the rest. Given the same growth, deeper burial never means less climbing or more spreading.
- **Grass weakens without fresh sand,** and gains vigor, up to 100, when it gets what it needs.
- **A transplanted piece keeps exactly its parent's traits.** Dividing or moving loses no shoot and touches no other clump. It succeeds whenever there's a chore left, a large enough clump and a free, unpaved plot, and otherwise changes nothing.
- A clump that the season's sand neither starves nor smothers is still there afterward, with the same traits. Nothing grows on the paving.
- Each plot's layers add up to its sand, and a season's report of sand in and out matches the change on the map.

These are only tested.

- The wind's behavior: that grass collects sand, that the ground behind it is scoured, and that a tended belt can clear the market while bare sand doesn't.
- That a season turns out as it was forecast, and that each clump is given the sand that fell on its own plot.
- Which plots count as the edge, which year and roots each layer records, and when runners and seedlings come.
- The page: its controls, figures and advice, saving, Undo and two tabs at once. Tests read pixels of the grass, a stall, the forecast and the cutaway. The rest of the artwork was checked only by eye, and the blowing dust is just an impression of the wind.

## Where the brief was silent

- Seedlings are the only source of new traits. Up to three come up each autumn, near strong clumps.
- A full clump with a spread of 6 or more roots half of itself in the next plot each spring.
- A clump dies at no vigor, or if it ends a season under more than 50 grains that it couldn't climb through.
- A landmark is clear when none of its plots has over 60 grains, and it can be buried again.
- A variety that dies out comes back as one plug, so you're never left with nothing to plant.
- A save that can't be read, or whose sand doesn't add up, is set aside, and a new game starts.

## The code

In site/src, rules/ has the game, with no vars or views. play.stet holds the page's state, views/ has the markup, and picture/ draws the canvases.

The page uses Stet's look, icons, dialog, toasts, tooltips, shortcuts, extra/data_table and extra/undo. It leaves extra/zoomable, whose arrow keys and double click would fight with choosing and planting plots, so a narrow screen scrolls the map instead.
