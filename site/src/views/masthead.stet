import icons { Icon }
import ../play
import ../rules/game { chores_a_season }

pub view Masthead() {
  <header class="masthead">
    <h1>"Grass That Loves Burial"</h1>
    <div class="tools">
      <button class="ghost" on.click={play.show(:roster)}>
        <Icon name={icons.sprout}/>"Clumps"
      </button>
      <button class="ghost" disabled={not play.history.can_undo()} on.click={play.take_back()}>
        <Icon name={icons.undo_2}/>
        "Undo"
      </button>
      <button class="ghost" on.click={play.start_over()}>"Start over"</button>
      <button class="ghost" on.click={play.show(:help)}>"Help"</button>
    </div>
    <p class="chores" data-tip="Dividing, moving or taking a cutting is one chore." tabindex="0">
      <span>
        for chore in 0..chores_a_season {
          <span class.spent={chore >= play.game.chores}><Icon name={icons.shovel}/></span>
        }
      </span>
      "{play.game.chores.with_noun("chore", "chores")} left"
    </p>
    <p class="date">
      <strong>{play.game.date.title()}</strong>
      <small>{play.game.date.season().wind}</small>
    </p>
    <button class="primary" on.click={play.pass_season()}>
      <Icon name={icons.wind}/>
      "Let the wind blow"
    </button>
  </header>
}
