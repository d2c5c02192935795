// The text of saves, as the page has written them or as someone might edit them.
import json
import ./caretakers { neglected }
import ./game { Game }
import ./journey { Journey }
import ./samples { lone_plot, shaped_desert, with_lone_clump }

// A clump in its sixth season, whose plot has a layer of old sand and one for each of two years.
pub fn sample_save() -> Text { json.encode(Journey(neglected(with_lone_clump(:ladder), 5))) }

// Puts `value` in place of the number that follows the first `label`.
pub fn with_number(text: Str, label: Str, value: Int) -> Text {
  (head, some(tail)) = text.cut_text(label) else panic("the save has no {label}")
  "{head}{label}{value}{tail.trim_start_chars(ascii_set("-0123456789"))}"
}

// A clump on a spire of sand, on a map that this much sand has blown across.
pub fn extreme_save(depth: Size, blown: Int) -> Text {
  var game = shaped_desert(:old_market, plot => if plot == lone_plot { depth } else { 0 })
  game.work(:plant(:ladder), lone_plot) catch _ { panic("the plot is free") }
  with_number(with_number(json.encode(game), `"blown_in":`, blown), `"blown_out":`, blown)
}

// A save as it was written before there was a road.
pub fn roadless_save(game: Game) -> Text { json.encode(game).replace(`"place":"old_market",`, "") }
