// A table of the cuttings, each of which can be planted or thrown away.
import fields
import extra/data_table
import widgets/dialog
import ../play
import ../rules/cutting { Cutting }
import ../rules/journey { satchel_full_at }
import ../words

data Entry {
  slot: Int,
  variety: Text,
  source: Text,
  climb: Int,
  spread: Int,
  thrift: Int,
  vigor: Int,
  shoots: Int,
}

Entry is fields.Fields

fn Entry.new(slot: Int, cutting: Cutting) -> Entry {
  clump = cutting.clump
  Entry {
    slot,
    variety: clump.traits.variety.title,
    source: "{cutting.place.title}, {words.address(cutting.plot).lower_ascii()}",
    climb: clump.traits.climb,
    spread: clump.traits.spread,
    thrift: clump.traits.thrift,
    vigor: clump.vigor,
    shoots: clump.shoots,
  }
}

const columns: List<data_table.Column> = [
  data_table.column("variety", "Variety", width: 135),
  data_table.column("source", "Taken at", width: 210),
  data_table.column("climb", "Climb", width: 84, numeric: true),
  data_table.column("spread", "Spread", width: 92, numeric: true),
  data_table.column("thrift", "Thrift", width: 84, numeric: true),
  data_table.column("vigor", "Vigor", width: 84, numeric: true),
  data_table.column("shoots", "Shoots", width: 92, numeric: true),
  data_table.actions_column("Plant or throw away", width: 190),
]

// The dunes can't take the focus until the dialog has gone.
action take_out(cutting: Cutting) {
  skip if running

  play.put_down()
  play.show(none)
  await next_draw()
  play.take_up(:plant_cutting(cutting))
}

// The next row moves up under the pointer, where a double click would throw that away too.
fn throw_away(slot: Int, event: PointerEvent) {
  if event.click_count <= 1 { play.throw_away(slot) }
}

pub view Satchel(on.close) {
  live cuttings = play.journey.satchel
  live entries = List.filled_by(@cuttings.size, slot => Entry(slot, @cuttings[slot]))
  live table = data_table.table(@entries, entry => "{entry.slot}", columns, is_paged: false)

  <dialog.Dialog class="satchel" aria-label="Your satchel" on.close={on.close()}>
    <h2>"Your satchel " <small>"{@entries.size} of {satchel_full_at}"</small></h2>
    <p class="muted">
      "Cuttings keep as they are, and travel with you. Planting one takes no chore."
      if @entries.size > satchel_full_at {
        " You can take another once it holds fewer than {satchel_full_at}."
      }
    </p>
    <data_table.Table
      table={@table}
      label="Cuttings"
      style.max-height="60vh"
      empty="The satchel is empty. Choose a good clump, and take a cutting."
    >
      view cell(entry, field) {
        match field {
          "actions" => {
            <button
              class="small"
              aria-label="Plant cutting {entry.slot + 1}"
              on.click={take_out(@cuttings[entry.slot])}
            >
              "Plant"
            </button>
            <button
              class="small ghost"
              aria-label="Throw away cutting {entry.slot + 1}"
              on.click={throw_away(entry.slot, event)}
            >
              "Throw away"
            </button>
          }
          else => "{@table.cell_text(entry, field)}"
        }
      }
    </data_table.Table>
    <footer><button autofocus on.click={on.close()}>"Close"</button></footer>
  </dialog.Dialog>
}
