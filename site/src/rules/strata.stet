// The record that one plot's sand keeps of the years in which it fell.
import json { Json }
import ./sand { Grains }
import ./traits { Variety }

// Year 0 is the old sand that buried the market. `roots` is the grass that grew up through it.
pub data Layer { year: Size, grains: Grains, roots: Variety? = none }
pub Layer is Json

// The lowest layer comes first.
pub type Strata { pub readonly layers: List<Layer>, pub readonly depth: Grains }
  claim @layers.sum(layer => layer.grains) == @depth

pub Strata is Json

pub fn Strata.new(old_sand: Grains) -> Strata {
  Strata { layers: [Layer { year: 0, grains: old_sand }], depth: old_sand }
}

// Lays down or strips off sand at the top, until there's `depth` in all.
pub fn Strata.settle(edit self, depth: Grains, year: Size, roots: Variety?) {
  claim @depth == depth

  if depth > @depth {
    lay(edit @layers, Layer { year, grains: depth - @depth, roots })
  } else {
    strip(edit @layers, @depth - depth)
  }

  @depth = depth
}

fn lay(edit layers: List<Layer>, layer: Layer) {
  if layers.last() is some(top) and top.year == layer.year and top.roots == layer.roots {
    layers[layers.size - 1].grains += layer.grains
  } else {
    layers.push(layer)
  }
}

fn strip(edit layers: List<Layer>, grains: Grains) {
  var left = grains
  while left > 0 {
    invariant layers.sum(layer => layer.grains) - left
      == (old layers).sum(layer => layer.grains) - grains

    top = layers.pop() else panic("there's less sand than there is to strip")
    if top.grains > left { layers.push(Layer { ..top, grains: top.grains - left }) }
    left -= min(top.grains, left)
  }
}
