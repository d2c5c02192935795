// A game about dune grass, which holds back the sand while an old market blows clear.
import widgets/dialog
import widgets/toasts
import widgets/tooltips
import ./keyboard
import ./play
import ./views/dunes { Dunes }
import ./views/finds { Finds }
import ./views/help { Help }
import ./views/inspector { Inspector }
import ./views/market_day { MarketDay }
import ./views/masthead { Masthead }
import ./views/notices { Account, Cautions, Hint }
import ./views/nursery { Nursery }
import ./views/road { RoadMap }
import ./views/roster { Roster }
import ./views/satchel { Satchel }
import ./views/signpost { Signpost }
import ./views/trench { Trench }

view Page() {
  // A phone shows only part of the map, and that should be where a belt does well.
  task show_upwind_ground {
    restart on play.journey.here

    await next_draw()
    Window.scroll("pictures", 50, 0)
  }

  <main on.keydown={keyboard.hear(event)}>
    <Masthead/>
    <div class="land">
      <Hint/>
      <Cautions/>
      <div class="pictures" id="pictures"><Dunes/><Trench/></div>
      <Account/>
    </div>
    <aside><Signpost/><Nursery/><Inspector/><Finds/></aside>
    <Popup/>
    if play.game.is_letter_owed { <MarketDay on.close={play.close_letter()}/> }
    <dialog.ConfirmDialog/>
    <toasts.ToastList/>
    <tooltips.Tooltips/>
  </main>
}

view Popup() {
  popup = play.popup else return

  match popup {
    :help => <Help on.close={play.show(none)}/>
    :roster => <Roster on.close={play.show(none)}/>
    :road => <RoadMap on.close={play.show(none)}/>
    :satchel => <Satchel on.close={play.show(none)}/>
  }
}
