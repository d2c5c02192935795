// The text of saves, as the page has written them or as someone might edit them.
import json
import ./caretakers { neglected }
import ./game { Game }
import ./journey { Journey }
import ./samples { lone_plot, shaped_desert, with_lone_clump }

// Before there was a road, a save held just the Old Market's game, and didn't name its place.
pub type Format = todays | roadless

pub fn save_of(game: Game, format: Format = :todays) -> Text {
  match format {
    :todays => json.encode(Journey(game))
    :roadless => json.encode(game).replace(`"place":"old_market",`, "")
  }
}

// A clump in its sixth season, whose plot has a layer of old sand and one for each of two years.
pub fn sample_save() -> Text { save_of(neglected(with_lone_clump(:ladder), 5)) }

// Puts `value` in place of the number that follows the first `label`.
pub fn with_number(text: Str, label: Str, value: Int) -> Text {
  (head, some(tail)) = text.cut_text(label) else panic("the save has no {label}")
  "{head}{label}{value}{tail.trim_start_chars(ascii_set("-0123456789"))}"
}

// A clump on a spire of sand, on a map that this much sand has blown across.
pub fn extreme_save(depth: Size, blown: Int, format: Format = :todays) -> Text {
  var game = shaped_desert(:old_market, plot => if plot == lone_plot { depth } else { 0 })
  game.work(:plant(:ladder), lone_plot) catch _ { panic("the plot is free") }
  with_number(with_number(save_of(game, format), `"blown_in":`, blown), `"blown_out":`, blown)
}
