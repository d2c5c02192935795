// A game about dune grass, which holds back the sand while an old market blows clear.
import icons { Icon }
import widgets/toasts
import ./play
import ./views/dunes { Dunes }
import ./views/nursery { Nursery }

view Page() {
  <main>
    <header class="masthead">
      <h1>"Grass That Loves Burial"</h1>
      <p class="date">
        <strong>{play.game.date.title()}</strong>
        <small>{play.game.date.season().wind}</small>
      </p>
      <button class="primary" on.click={play.pass_season()}>
        <Icon name={icons.wind}/>
        "Let the wind blow"
      </button>
    </header>
    <div class="land"><Dunes/></div>
    <aside><Nursery/></aside>
    <toasts.ToastList/>
  </main>
}
