import widgets/dialog
import widgets/shortcuts
import ../keyboard
import ../rules/clump { fewest_to_divide }
import ../rules/game { chores_a_season }
import ../rules/journey { satchel_full_at }

pub view Help(on.close) {
  <dialog.Dialog class="letter" aria-label="Help" on.close={on.close()}>
    <h2>"To the next caretaker"</h2>
    <p>
      "Don't dig. Plant a belt of grass across the wind, well to the west of the market. The grass "
      "takes the sand out of the wind, and the hungry wind does the digging for you."
    </p>
    <p>
      "These grasses love to be buried. Under deep sand a clump spends its growth on climbing, and "
      "under light sand it spreads. Too much at once will smother it. With too little, it turns to "
      "straw and starves."
    </p>
    <p>
      "You can divide or move {chores_a_season} clumps each season. A piece is exactly like its parent, "
      "but autumn's seedlings are not, so look them over. When a dune grows too tall to feed its "
      "grass, start another upwind. Have all nine places clear at once, and it's market day."
    </p>
    <p>
      "Market day's letter opens the road. Gale Gap calls for climb and Salt Wells for thrift, so take "
      "cuttings of your best seedlings before you open the Road map. Each needs a chore and "
      "{fewest_to_divide} shoots. The Satchel keeps {satchel_full_at} unchanged, and planting one takes no chore. "
      "A place stands still while you're away."
    </p>
    <p>
      "After a bad start, choose Begin this place again on the Road map, any time before market day. "
      "The dunes go back to how you found them, and no other place changes. The cuttings that you "
      "brought and planted all come back as they were, even if that makes more than {satchel_full_at}. "
      "No cutting can be taken until the satchel holds fewer."
    </p>
    <p>
      "A cutting belongs to the try that you took it in, until that place is won. Before then it can't be "
      "planted anywhere else, it never counts as brought, and beginning again throws it away."
    </p>
    <p>"On a touch screen, tap a plot to see its outlook, and tap it again to plant."</p>
    <details>
      <summary>"Keys"</summary>
      <small>"On the dunes, the arrow keys choose a plot, and Enter plants there."</small>
      <shortcuts.Sheet commands={keyboard.commands}/>
    </details>
    <footer><button autofocus class="primary" on.click={on.close()}>"To the dunes"</button></footer>
  </dialog.Dialog>
}
