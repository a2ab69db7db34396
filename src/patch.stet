// Crossing a patch, which is two tiles wide and two high.
//
// An ant enters a lone tile at its edge, and often steps straight back out. But patches overlap, so
// there's always one that has the ant near its middle, and a crossing takes many times more steps.
import ./ant { Point }
import ./bench { Bench, Pacer, Pose, Spot, cell_on_bench, pose, spot, stance_of }
import ./tile { Layout, Tile }

// A crossing is cut off here, since an ant may never leave its patch.
pub const max_steps = 4096

// A patch is laid on the bench this far from its west and south edges, and stays below `top_row`.
pub const margin = 8
pub const top_row = margin + 16

// The tiles are the south-west, south-east, north-west and north-east ones.
pub data Patch { tiles: [Tile; 4], ant: Pose }

// How long a crossing takes, and how far it moves the ant.
pub data Hop { steps: u16, dx: i8, dy: i8 }

pub inline fn Hop.from(self, start: Point) -> Point { start.plus(Point { x: @dx, y: @dy }) }

// The tiles that the ant leaves behind, and its pose in the patch that it goes on to.
pub data Crossing { tiles: [Tile; 4], next_entrance: Pose, hop: Hop }

// Finds the patch that has this cell nearest its middle, and returns its first tile's column and
// row.
pub inline fn place_for(layout: Layout, cell: Point) -> Point {
  Point {
    x: (cell.x - layout.width() / 2) >> layout.x_shift,
    y: (cell.y - layout.height() / 2) >> layout.y_shift,
  }
}

// Returns the cell that's at the bench's south-west corner, when that patch is laid.
pub inline fn anchor_for(layout: Layout, cell: Point) -> Point {
  place = place_for(layout, cell)
  Point { x: place.x * layout.width() - margin, y: place.y * layout.height() - margin }
}

// Walks the ant until it's out of the patch, or has taken `limit` steps.
pub inline fn Patch.cross(self, edit bench: Bench, layout: Layout, limit: Int) -> Crossing {
  for quarter in 0..4 {
    bench.lay(layout, start_of(layout, quarter), @tiles[quarter])
  }

  var ant = Pacer { pose: @ant, steps: 0 }
  bench.run(edit ant, limit)
  var tiles = [tile.blank; 4]
  for quarter in 0..4 {
    tiles[quarter] = bench.lift(layout, start_of(layout, quarter))
  }

  // The margin is whole tiles, so the bench has its patches where the grid does.
  (start, end) = (cell_on_bench(@ant), cell_on_bench(ant.pose))
  entrance = end.minus(anchor_for(layout, end))
  Crossing {
    tiles,
    next_entrance: pose(spot(entrance.x, entrance.y), stance_of(ant.pose)),
    hop: Hop { steps: u16(ant.steps), dx: i8(end.x - start.x), dy: i8(end.y - start.y) },
  }
}

inline fn start_of(layout: Layout, quarter: Int) -> Spot {
  spot(margin + (quarter % 2) * layout.width(), margin + (quarter / 2) * layout.height())
}
