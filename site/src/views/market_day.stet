import widgets/dialog
import ../play
import ../rules/calendar { Date }
import ../words

pub view MarketDay(won_on: Date, on.close) {
  game = play.game

  <dialog.Dialog class="letter" aria-label="Market day" on.close={on.close()}>
    <h2>"Market day"</h2>
    <p>"Every stall is open, both fountains are running, and nobody dug them out."</p>
    <p class="tally">
      "It took {won_on.seasons_past + 1} seasons. You have "
      "{game.meadow.clumps.size.with_noun("clump", "clumps")}, and your tallest dune is "
      "{words.grains(game.sand.depths.max() else 0)} deep."
    </p>
    <p>"The wind hasn't finished. Stay, and see how long you can keep the market clear."</p>
    <footer><button class="primary" on.click={on.close()}>"Keep tending"</button></footer>
  </dialog.Dialog>
}
