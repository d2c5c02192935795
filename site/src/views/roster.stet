// A table of every clump, for finding the best ones to divide.
import fields
import extra/data_table
import widgets/dialog
import ../play
import ../rules/clump { Clump, Prospect }
import ../rules/plot { Plot, all_plots }
import ../words
import ./dunes { go_to }

data Entry {
  plot_index: Int,
  variety: Text,
  place: Text,
  fate: Text,
  origin: Text,
  climb: Int,
  spread: Int,
  thrift: Int,
  vigor: Int,
  shoots: Int,
}

Entry is fields.Fields

table fate(prospect: Prospect?) -> Str {
  some(:starve)  => "Will starve"
  some(:smother) => "Will smother"
  else           => ""
}

fn Entry.new(plot: Plot, clump: Clump, prospect: Prospect?) -> Entry {
  Entry {
    plot_index: plot.index(),
    variety: clump.traits.variety.title,
    place: words.address(plot),
    fate: fate(prospect),
    origin: words.origin(clump.origin),
    climb: clump.traits.climb,
    spread: clump.traits.spread,
    thrift: clump.traits.thrift,
    vigor: clump.vigor,
    shoots: clump.shoots,
  }
}

const columns: List<data_table.Column> = [
  data_table.column("variety", "Variety", width: 140),
  data_table.column("place", "Place", sortable: false, width: 140),
  data_table.column("fate", "This season", width: 130),
  data_table.column("origin", "Origin", width: 100),
  data_table.column("climb", "Climb", width: 92, numeric: true),
  data_table.column("spread", "Spread", width: 92, numeric: true),
  data_table.column("thrift", "Thrift", width: 92, numeric: true),
  data_table.column("vigor", "Vigor", width: 92, numeric: true),
  data_table.column("shoots", "Shoots", width: 92, numeric: true),
]

pub view Roster(on.close) {
  live entries = play.game.meadow.clumps.map(
    (plot, clump) => Entry(plot, clump, play.game.prospect(plot, play.forecast))
  )
  live table = data_table.table(
    @entries,
    entry => entry.place,
    columns,
    default_sort: "-shoots",
    is_paged: false,
  )

  fn visit(entry: Entry) {
    play.put_down()
    go_to(all_plots[entry.plot_index])
    on.close()
  }

  <dialog.Dialog class="roster" aria-label="Your clumps" on.close={on.close()}>
    <h2>"Your clumps " <small>"{@entries.size} alive"</small></h2>
    <p class="muted">
      "Seedlings differ from their parents. When a good one comes up, divide it or take a cutting."
    </p>
    <data_table.Table
      table={@table}
      label="Living clumps"
      style.max-height="60vh"
      empty="Nothing is growing. Plant a plug first."
    >
      view cell(entry, field) {
        match field {
          "place" => <button class="link" on.click={visit(entry)}>{entry.place}</button>
          "fate" => if entry.fate != "" { <strong class="danger">{entry.fate}</strong> }
          else => "{@table.cell_text(entry, field)}"
        }
      }
    </data_table.Table>
    <footer><button autofocus on.click={on.close()}>"Close"</button></footer>
  </dialog.Dialog>
}
