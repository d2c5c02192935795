import widgets/dialog
import ../play
import ../rules/calendar { Date }
import ../words

// This is drawn for as long as the letter is owed.
pub view MarketDay(won_on: Date, on.close) {
  var has_come = false
  var is_ready = false
  var is_pressed_early = false

  task deliver {
    // The last of the sand gets time to blow away.
    await sleep(3s)
    play.show(none)
    @has_come = true

    // Whatever is pressed in this time was meant for the game.
    await sleep(2s)
    @is_ready = true
  }

  fn close() {
    if @is_ready { on.close() }
  }

  // A key that went down too soon mustn't close it by repeating, or as it comes up.
  fn ignore_early_key(event: KeyEvent) {
    if (event.repeat or not @is_ready) and event.key is " " | "Enter" | "Escape" {
      event.prevent_default()
    }
  }

  // Nor must a pointer. A key's click has no count.
  fn click(event: PointerEvent) {
    if event.click_count == 0 or not @is_pressed_early { close() }
  }

  // A press outside would take the focus from the button, and with it Enter and Space.
  fn keep_focus(event: PointerEvent) {
    if event.target_is_self { event.prevent_default() }
  }

  if not @has_come { return }

  game = play.game

  <dialog.AlertDialog
    class="letter"
    aria-label="Market day"
    on.close={close()}
    on.keydown={ignore_early_key(event)}
    on.pointerdown={@is_pressed_early = not @is_ready}
    on.mousedown={keep_focus(event)}
  >
    <h2>"Market day"</h2>
    <p>{words.cheer(game.place)}</p>
    <p class="tally">
      "It took {won_on.seasons_past + 1} seasons. You have "
      "{game.meadow.clumps.size.with_noun("clump", "clumps")}, and your tallest dune is "
      "{words.grains(game.sand.depths.max() else 0)} deep."
    </p>
    if game.place.next() is some(next) {
      <p>
        "The road to {next.title} is open. Take cuttings of your best grass, and look at the road map."
      </p>
    } else {
      <p>"That's the end of the road, and every market on it has had its day."</p>
      <ul class="wins">
        for won in play.journey.games key won.place {
          seasons = won.seasons_to_win() else continue
          <li>"{won.place.title}: {seasons.with_noun("season", "seasons")}"</li>
        }
      </ul>
    }
    <p>"The wind hasn't finished. Stay, and see how long you can keep the market clear."</p>
    <footer>
      // A button that was really disabled couldn't hold the focus.
      <button class="primary" aria-disabled={not @is_ready} on.click={click(event)}>
        "Keep tending"
      </button>
    </footer>
  </dialog.AlertDialog>
}
