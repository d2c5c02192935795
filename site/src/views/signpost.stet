// Where the caretaker is, and what they carry.
import icons { Icon }
import ../play
import ../rules/journey { satchel_full_at }

pub view Signpost() {
  <section class="signpost" aria-label="The journey">
    <h2>{play.game.place.title}</h2>
    <button class="small" on.click={play.show(:road)}><Icon name={icons.map}/>"Road map"</button>
    <button
      class="small"
      aria-label="Satchel"
      aria-describedby="carried"
      on.click={play.show(:satchel)}
    >
      <Icon name={icons.backpack}/>
      "Satchel"
      <small id="carried">"{play.journey.satchel.size} of {satchel_full_at}"</small>
    </button>
  </section>
}
