// A piece of a clump that's out of the ground.
import json { Json }
import ./clump { Clump }
import ./place { Place }
import ./plot { Plot }

// `clump` is what it will be once it's planted. The place and the plot are where it was taken.
// Until that place is won, it belongs to the try that's under way there.
pub data Cutting { clump: Clump, place: Place, plot: Plot }
  where clump.vigor > 0 and clump.cover == 0

pub Cutting is Json
