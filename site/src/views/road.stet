// The places along the road: which are open and won, and what each asks of a grass.
import icons { Icon }
import widgets/dialog
import ../play
import ../rules/place { Place }
import ../words

pub view RoadMap(on.close) {
  <dialog.Dialog class="road" aria-label="The road" on.close={on.close()}>
    <h2>"The road"</h2>
    <p class="muted">
      "Travelling costs nothing, and a place stands still while you're away. Only the satchel goes with you."
    </p>
    <ol>
      for place in Place.all { <Stop place={place}/> }
    </ol>
    <footer><button autofocus on.click={on.close()}>"Close"</button></footer>
  </dialog.Dialog>
}

fn standing(place: Place) -> Text {
  if play.journey.game_at(place)?.seasons_to_win() is some(seasons) {
    return "Won in {seasons.with_noun("season", "seasons")}"
  }

  if play.journey.is_open(place) { "Open" } else { "Shut" }
}

view Stop(place: Place) {
  is_open = play.journey.is_open(place)

  <li class="stop-{place.name}" class.shut={not is_open}>
    <span class="emblem">
      match place {
        :old_market => <Icon name={icons.store}/>
        :gale_gap => <Icon name={icons.mountain}/>
        :salt_wells => <Icon name={icons.tree_palm}/>
      }
    </span>
    <h3>{place.title} " " <small>{standing(place)}</small></h3>
    <p>{words.demand(place)}</p>
    if place == play.journey.here {
      <strong>"You are here"</strong>
      if play.journey.is_trying() {
        <button class="again" on.click={play.begin_again()}>"Begin this place again"</button>
      }
    } else if is_open {
      <button on.click={play.travel(place)}>"Travel to {place.title}"</button>
    } else if place.previous() is some(previous) {
      <small>"Opens once you've read the market day letter from {previous.title}."</small>
    }
  </li>
}
