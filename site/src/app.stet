// A game about dune grass, which holds back the sand while an old market blows clear.
import widgets/dialog
import widgets/toasts
import ./views/dunes { Dunes }
import ./views/finds { Finds }
import ./views/masthead { Masthead }
import ./views/nursery { Nursery }

view Page() {
  <main>
    <Masthead/>
    <div class="land"><Dunes/></div>
    <aside><Nursery/><Finds/></aside>
    <dialog.ConfirmDialog/>
    <toasts.ToastList/>
  </main>
}
