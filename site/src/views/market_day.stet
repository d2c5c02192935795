// What market day's letter says.
import ../play
import ../words
import ./letter { Letter }

// This is drawn for as long as the letter is owed.
pub view MarketDay(on.close) {
  game = play.game
  seasons_taken = game.seasons_to_win() else return

  <Letter title="Market day" button="Keep tending" on.close={on.close()}>
    <p>{words.cheer(game.place)}</p>
    <p class="tally">
      "It took {seasons_taken} seasons. You have "
      "{game.meadow.clumps.size.with_noun("clump", "clumps")}, and your tallest dune is "
      "{words.grains(game.sand.depths.max() else 0)} deep."
    </p>
    if game.place.next() is some(next) {
      <p>
        "The road to {next.title} is open. Take cuttings of your best grass, and look at the road map."
      </p>
    } else {
      <p>"That's the end of the road, and every market on it has had its day."</p>
      <ul class="wins">
        for won in play.journey.games key won.place {
          seasons = won.seasons_to_win() else continue
          <li>"{won.place.title}: {seasons.with_noun("season", "seasons")}"</li>
        }
      </ul>
    }
    <p>"The wind hasn't finished. Stay, and see how long you can keep the market clear."</p>
  </Letter>
}
