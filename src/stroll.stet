// Walking without the memo. In disorder no patch comes up twice, and packing, hashing and looking
// up each one would double the time. A stroll unpacks each tile just once, when the ant first gets
// to it, and packs them all at the end.
import ./ant { Ant, Bounds, Point }
import ./bench { Bench, Spot, ant_of, pose_of, side, spot }
import ./grid { Grid, Slot }
import ./patch
import ./tile { Layout }

// The part of the bench that a stroll may use. It's whole tiles in any layout, and leaves a wall
// between itself and both the bench's edges and the place for patches.
const field = Bounds {
  low: Point { x: 8, y: patch.top_row + 8 },
  high: Point { x: side - 9, y: side - 9 },
}

// Takes up to `limit` steps, and returns the ant and how many it took. It stops early at the edge
// of the bench, or at a tile that there's no memory for.
pub inline fn stroll(
  edit bench: Bench,
  edit grid: Grid,
  layout: Layout,
  start: Ant,
  limit: Int,
) -> (Ant, Int) {
  middle = side / 2
  anchor = Point { x: (start.at.x & ~7) - middle, y: (start.at.y & ~7) - middle }
  var walking = start, steps = 0, laid = List<(Slot, Spot)>()
  while steps < limit and field.has(walking.at.minus(anchor)) {
    (column, row) = (walking.at.x >> layout.x_shift, walking.at.y >> layout.y_shift)
    slot = grid.slot(column, row) catch _ { break }
    corner = spot(column * layout.width() - anchor.x, row * layout.height() - anchor.y)
    bench.lay(layout, corner, grid.load(slot))
    laid.push((slot, corner))

    (pose, taken) = bench.run(layout, pose_of(walking, anchor), limit - steps)
    walking = ant_of(pose, anchor)
    steps += taken
  }

  for (slot, corner) in laid {
    grid.store(slot, bench.lift(layout, corner))
    bench.wall_off(layout, corner)
  }

  (walking, steps)
}
