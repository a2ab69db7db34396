// Crossing a patch, which is two tiles wide and two high.
//
// An ant enters a lone tile at its edge, and often steps straight back out. But patches overlap, so
// there's always one that has the ant near its middle, and a crossing takes many times more steps.
import ./bench { Bench, Pacer, Pose, Spot }
import ./tile { Layout, Tile }

// A crossing is cut off here, since an ant may never leave its patch.
pub const max_steps = 4096

// A patch is laid on the bench this far from its west and south edges, and stays below `top_row`.
pub const margin = 8
pub const top_row = margin + 16

// The tiles are the south-west, south-east, north-west and north-east ones.
pub data Patch { tiles: [Tile; 4], ant: Pose }

pub data Crossing { after: Patch, steps: Int }

// Walks the ant until it's out of the patch, or has taken `limit` steps.
pub inline fn Patch.cross(self, edit bench: Bench, layout: Layout, limit: Int) -> Crossing {
  for quarter in 0..4 {
    bench.lay(layout, start_of(layout, quarter), @tiles[quarter])
  }

  var ant = Pacer { pose: @ant, steps: 0 }
  bench.run(edit ant, limit)
  var tiles = [tile.blank; 4]
  for quarter in 0..4 {
    tiles[quarter] = bench.lift(layout, start_of(layout, quarter))
  }

  Crossing { after: Patch { tiles, ant: ant.pose }, steps: ant.steps }
}

inline fn start_of(layout: Layout, quarter: Int) -> Spot {
  bench.spot(margin + (quarter % 2) * layout.width(), margin + (quarter / 2) * layout.height())
}
