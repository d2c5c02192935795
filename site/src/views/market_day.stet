import widgets/dialog
import ../play
import ../rules/calendar { Date }
import ../words

// This is drawn for as long as the letter is owed.
pub view MarketDay(won_on: Date, on.close) {
  var has_come = false

  task deliver {
    // The last of the sand gets time to blow away.
    await sleep(3s)
    play.show(none)
    @has_come = true
  }

  // A key that was already down when the letter came mustn't close it. Stet sees to Enter.
  fn ignore_held(event: KeyEvent) {
    if event.repeat and event.key is " " | "Escape" { event.prevent_default() }
  }

  if not @has_come { return }

  game = play.game

  <dialog.Dialog
    class="letter"
    aria-label="Market day"
    on.close={on.close()}
    on.keydown={ignore_held(event)}
  >
    <h2>"Market day"</h2>
    <p>{words.cheer(game.place)}</p>
    <p class="tally">
      "It took {won_on.seasons_past + 1} seasons. You have "
      "{game.meadow.clumps.size.with_noun("clump", "clumps")}, and your tallest dune is "
      "{words.grains(game.sand.depths.max() else 0)} deep."
    </p>
    if game.place.next() is some(next) {
      <p>
        "The road to {next.title} is open. Take cuttings of your best grass, and look at the road map."
      </p>
    } else {
      <p>"That's the end of the road, and every market on it has had its day."</p>
      <ul class="wins">
        for won in play.journey.games key won.place {
          seasons = won.seasons_to_win() else continue
          <li>"{won.place.title}: {seasons.with_noun("season", "seasons")}"</li>
        }
      </ul>
    }
    <p>"The wind hasn't finished. Stay, and see how long you can keep the market clear."</p>
    <footer><button class="primary" on.click={on.close()}>"Keep tending"</button></footer>
  </dialog.Dialog>
}
