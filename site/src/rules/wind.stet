// A season's wind, as gusts that cross the map from the west. A gust that carries more than it can
// hold drops sand, and one that carries less picks sand up. Grass slows it, so a gust leaves its
// load in the grass and then scours whatever lies downwind.
import random { Rng }
import ./calendar { Season }
import ./market { is_paved }
import ./place { Place }
import ./plot { Plot, Sidestep, Track, all_plots, columns, rows }
import ./sand { Grains, Sand }

pub type Percent = Int where 0 <= it <= 100

// Sand slides if a plot stands this much higher than the next.
pub const steepest = 135

// The wind makes up a part of its shortfall or excess over each plot. It loads slowly, which is why
// grass can clear ground that's far behind it. The market's lanes funnel it, so it loads faster
// there.
const plots_to_load = 45
const plots_to_load_in_market = 16
const plots_to_unload_in_shelter = 4

// `drag` has an item for each plot, which says how much the grass there slows the wind.
pub fn blow(edit sand: Sand, place: Place, season: Season, drag: [Percent], edit rng: Rng) {
  claim sand.at_first == old sand.at_first
  claim sand.blown_in >= old sand.blown_in and sand.blown_out >= old sand.blown_out

  for _ in 0..season.gusts {
    for track in tracks(sidesteps(season.veer, edit rng)) {
      blow_along(edit sand, place, track, drag, edit rng)
    }

    slump_everywhere(edit sand)
  }
}

// No two gusts take quite the same line.
fn sidesteps(veer: Int, edit rng: Rng) -> List<Sidestep> {
  slant = veer + rng.between(-9, 9)
  phase = rng.below(100)
  List.filled_by(columns, column => {
    is_due = (phase + column * slant.abs()) % 100 < slant.abs()
    if not is_due { 0 } else if slant > 0 { 1 } else { -1 }
  })
}

// Parallel tracks that cover each plot once. Where they step sideways, another comes in behind.
fn tracks(steps: [Sidestep]) -> List<Track> {
  var found = List<Track>()
  for row in 0..rows { found.push(Track(Plot(0, row), steps)) }
  for column in 1..columns {
    if steps[column - 1] == 1 { found.push(Track(Plot(column, 0), steps)) }
    if steps[column - 1] == -1 { found.push(Track(Plot(column, rows - 1), steps)) }
  }

  found
}

fn blow_along(edit sand: Sand, place: Place, track: Track, drag: [Percent], edit rng: Rng) {
  var shelter: Percent = 0, upwind_depth = sand.depth(track.plots[0])
  sand.carry(track, place.gust_load, (plot, depth, load) => {
    shelter = max(drag[plot.index()], shelter * 55 / 100)
    excess = load - capacity(place, depth, depth - upwind_depth, shelter)
    upwind_depth = depth
    plots = plots_to_adjust(plot, excess, shelter)

    // Grains are whole, so chance decides whether a part of one counts.
    (excess + rng.below(plots)).floor_div(plots)
  })
}

fn plots_to_adjust(plot: Plot, excess: Int, shelter: Percent) -> Int {
  if excess > 0 and shelter >= 15 { return plots_to_unload_in_shelter }
  if excess < 0 and is_paved(plot) { plots_to_load_in_market } else { plots_to_load }
}

// How many grains a gust can hold. It speeds up over high ground and up a slope, so a dune can't
// grow for ever, and a bare hollow fills again.
fn capacity(place: Place, depth: Grains, rise: Int, shelter: Percent) -> Int {
  exposure = 93 + 7 * depth / place.desert_depth + max(depth - place.windswept_depth, 0) / 3
  place.gust_load * (exposure + (rise / 6).clamp(-40, 40)) * (100 - shelter) / 10_000
}

fn slump_everywhere(edit sand: Sand) {
  for plot in all_plots {
    if plot.shifted(1, 0) is some(east) { sand.slump(plot, east, steepest) }
    if plot.shifted(0, 1) is some(south) { sand.slump(plot, south, steepest) }
  }
}
