// The market's landmarks, and how near each is to being clear.
import ../play
import ../words
import ./dunes { go_to }

pub view Finds() {
  landmarks = play.game.landmarks()

  <section class="finds" aria-label="The market">
    <h2>"The market " <small>"{play.game.clear_count()} of {landmarks.size} clear"</small></h2>
    <ul>
      for landmark in landmarks {
        to_go = landmark.sand_to_go(play.game.sand)
        <li>
          <button class="plain" class.clear={to_go == 0} on.click={go_to(landmark.middle)}>
            <span>{landmark.title}</span>
            <small>
              if to_go == 0 { "clear" } else { "{words.grains(to_go)} to go" }
            </small>
          </button>
        </li>
      }
    </ul>
  </section>
}
