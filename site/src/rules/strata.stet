// The record that one plot's sand keeps of the years in which it fell.
import json { Json }
import ./sand { Grains }
import ./traits { Variety }

// Year 0 is the old sand that buried the market. `roots` is the grass that grew up through it.
pub data Layer { year: Size, grains: Grains, roots: Variety? = none }
pub Layer is Json

// The lowest layer comes first.
pub type Strata { pub readonly layers: List<Layer>, pub readonly depth: Grains }
  claim @layers.sum(layer => layer.grains) == @depth
  claim every i in 1..@layers.size { @layers[i - 1].year <= @layers[i].year }

pub Strata is Json

pub fn Strata.new(old_sand: Grains) -> Strata {
  Strata { layers: [Layer { year: 0, grains: old_sand }], depth: old_sand }
}

pub fn Strata.newest_year(self) -> Size { @layers.last()?.year else 0 }

// Fresh sand goes on top, marked with its year and roots, and lost sand comes off the top. Nothing
// below that is ever rewritten.
pub spec fn Strata.has_settled(self, earlier: Strata, year: Int, roots: Variety?) -> Bool {
  top = @layers.last() else return @depth <= earlier.depth
  below = @layers.size - 1
  is_fresh = top.year == year and top.roots == roots
  if below == earlier.layers.size {
    return @depth > earlier.depth and is_fresh and @layers[..below] == earlier.layers
  }

  below < earlier.layers.size
    and @layers[..below] == earlier.layers[..below]
    and top.year == earlier.layers[below].year
    and top.roots == earlier.layers[below].roots
    and if @depth > earlier.depth {
      is_fresh and below == earlier.layers.size - 1
    } else {
      top.grains <= earlier.layers[below].grains
    }
}

// Lays down or strips off sand at the top, until there's `depth` in all.
pub fn Strata.settle(edit self, depth: Grains, year: Size, roots: Variety?) {
  require year >= @newest_year()
  claim @depth == depth and @newest_year() <= year
  claim @has_settled(old self, year, roots)

  if depth > @depth {
    lay(edit @layers, Layer { year, grains: depth - @depth, roots })
  } else {
    strip(edit @layers, @depth - depth)
  }

  @depth = depth
}

fn lay(edit layers: List<Layer>, layer: Layer) {
  if layers.last() is some(top) and top.year == layer.year and top.roots == layer.roots {
    layers[layers.size - 1].grains += layer.grains
  } else {
    layers.push(layer)
  }
}

fn strip(edit layers: List<Layer>, grains: Grains) {
  var left = grains
  while left > 0 {
    invariant layers.sum(layer => layer.grains) - left
      == (old layers).sum(layer => layer.grains) - grains

    top = layers.pop() else panic("there's less sand than there is to strip")
    if top.grains > left { layers.push(Layer { ..top, grains: top.grains - left }) }
    left -= min(top.grains, left)
  }
}
