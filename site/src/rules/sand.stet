// The sand on the map, in whole grains. Only this file can change it, and it has two ways to: a
// gust carries sand along a track, or sand slides to the next plot.
import json { Json }
import ./plot { Plot, Track, plot_count }

pub type Grains = Int where it >= 0

pub type Sand {
  pub readonly depths: List<Grains>,
  pub readonly at_first: Int,
  pub readonly blown_in: Grains = 0,
  pub readonly blown_out: Grains = 0,
}
  claim @depths.size == plot_count
  // No grain is made or lost. Each was here at first, or has crossed an edge.
  claim @depths.sum() == @at_first + @blown_in - @blown_out
  // Only a gust takes sand across an edge, whatever methods are added later.
  claim every method except [carry] { @blown_in == old @blown_in and @blown_out == old @blown_out }
  claim every method { @at_first == old @at_first }

pub Sand is Json

pub fn Sand.new(take depths: List<Grains>) -> Sand {
  require depths.size == plot_count

  at_first = depths.sum()
  Sand { depths, at_first }
}

pub fn Sand.depth(self, plot: Plot) -> Grains { @depths[plot.index()] }

// Brings `load` grains in at the start of the track, and lets out what's left at its end. Over each
// plot, `wish` is given the depth there and the load, and says how many grains to drop, or to lift
// if it's negative. It gets no more than there are.
pub fn Sand.carry(edit self, track: Track, load: Grains, wish: fn(Plot, Grains, Grains) -> Int) {
  claim @blown_in == old @blown_in + load and @blown_out >= old @blown_out
  claim every i in 0..plot_count {
    @depths[i] == old @depths[i] or any plot in track.plots { plot.index() == i }
  }

  var aloft: Grains = load
  for plot in track.plots {
    depth = @depths[plot.index()]
    dropped = wish(plot, depth, aloft).clamp(-depth, aloft)
    @depths[plot.index()] = depth + dropped
    aloft -= dropped
  }

  @blown_in += load
  @blown_out += aloft
}

// If one plot stands more than `steepest` above the other, half of the excess slides down.
pub fn Sand.slump(edit self, one: Plot, other: Plot, steepest: Grains) {
  proved require one.touches(other)
  claim every i in 0..plot_count {
    @depths[i] == old @depths[i] or i == one.index() or i == other.index()
  }

  drop = @depth(one) - @depth(other)
  sliding = (drop - drop.clamp(-steepest, steepest)) / 2
  @depths[one.index()] -= sliding
  @depths[other.index()] += sliding
}
