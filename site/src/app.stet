// A game about dune grass, which holds back the sand while an old market blows clear.
import widgets/dialog
import widgets/toasts
import widgets/tooltips
import ./views/dunes { Dunes }
import ./views/finds { Finds }
import ./views/inspector { Inspector }
import ./views/masthead { Masthead }
import ./views/notices { Account, Hint }
import ./views/nursery { Nursery }
import ./views/trench { Trench }

view Page() {
  <main>
    <Masthead/>
    <div class="land"><Hint/><Dunes/><Trench/><Account/></div>
    <aside><Nursery/><Inspector/><Finds/></aside>
    <dialog.ConfirmDialog/>
    <toasts.ToastList/>
    <tooltips.Tooltips/>
  </main>
}
