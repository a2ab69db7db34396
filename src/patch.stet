// Crossing a patch, which is two tiles wide and two high.
//
// An ant enters a lone tile at its edge, and often steps straight back out. But patches overlap, so
// there's always one that has the ant near its middle, and a crossing takes many times more steps.
part proofs/patch

import ./ant { Point }
import ./bench { Bench, Pacer, Pose, Spot, cell_on_bench, pose, spot, stance_of }
import ./board { Board, ant_in, board_of, color_on, is_color_or_wall }
import ./history { Area, Cell, Whole, ant_at, cell_of, color_at, moved, seen_from, stays_within }
import ./rule { Rule }
import ./tile { Layout, Tile }

// A crossing is cut off here, since an ant may never leave its patch.
pub const max_steps = 4096

// A patch is laid on the bench this far from its west and south edges, and stays below `top_row`.
pub const margin = 8
pub const top_row = margin + 16

// The tiles are the south-west, south-east, north-west and north-east ones.
pub data Patch { tiles: [Tile; 4], ant: Pose }

// How long a crossing takes, and how far it moves the ant.
pub data Hop { steps: u16, dx: i8, dy: i8 }

pub inline fn Hop.from(self, start: Point) -> Point { start.plus(Point { x: @dx, y: @dy }) }

// The tiles that the ant leaves behind, and its pose in the patch that it goes on to.
pub data Crossing { tiles: [Tile; 4], next_entrance: Pose, hop: Hop }

// Finds the patch that has this cell nearest its middle, and returns its first tile's column and
// row.
pub inline fn place_for(layout: Layout, cell: Point) -> Point {
  claim cell_of(result) == place_around(layout, cell_of(cell))

  Point {
    x: (cell.x - layout.width() / 2) >> layout.x_shift,
    y: (cell.y - layout.height() / 2) >> layout.y_shift,
  }
}

// Returns the cell that's at the bench's south-west corner, when that patch is laid.
pub inline fn anchor_for(layout: Layout, cell: Point) -> Point {
  claim cell_of(result) == anchor_around(layout, cell_of(cell))

  place = place_for(layout, cell)
  Point { x: place.x * layout.width() - margin, y: place.y * layout.height() - margin }
}

// Walks the ant until it's out of the patch, or has taken `limit` steps.
pub inline fn Patch.cross(self, edit bench: Bench, layout: Layout, limit: Int) -> Crossing {
  spec rule = old bench.rule
  proved require is_bare(bench, layout), rule.colors <= 1 << layout.bits
  proved require any time: Whole { @is_met_at(rule, layout, time.value) }
  claim bench.rule == rule and is_bare(bench, layout)
  claim result.is_true(self, rule, layout)

  proof patch_suits_its_rule(self, rule, layout)
  lay_tiles(edit bench, layout, @tiles)

  var ant = Pacer { pose: @ant, steps: 0 }
  spec first = board_of(bench.cells(), @ant)
  proof board.suits_by_cells(rule, first)
  bench.run(edit ant, limit)
  spec last = board_of(bench.cells(), ant.pose)
  proof walls_stay(self, rule, layout, first, ant.steps, last)

  tiles = lift_tiles(bench, layout)

  // The margin is whole tiles, so the bench has its patches where the grid does.
  (start, end) = (cell_on_bench(@ant), cell_on_bench(ant.pose))
  entrance = end.minus(anchor_for(layout, end))
  crossing = Crossing {
    tiles,
    next_entrance: pose(spot(entrance.x, entrance.y), stance_of(ant.pose)),
    hop: Hop { steps: u16(ant.steps), dx: i8(end.x - start.x), dy: i8(end.y - start.y) },
  }

  prove bed(layout).has(cell_of(entrance))
  prove ant_in(crossing.next_entrance, anchor_around(layout, cell_of(end)))
    == board.ant_on(last.at, last.stance, Cell { x: 0, y: 0 })
  prove every time: Whole {
    if @is_met_at(rule, layout, time.value) { crossing.follows(rule, layout, time.value) }
  } by {
    if @is_met_at(rule, layout, time.value) {
      crossing_follows(self, rule, layout, time.value, first, last, crossing)
    }
  }

  crossing
}

inline fn lay_tiles(edit bench: Bench, layout: Layout, tiles: [Tile; 4]) {
  claim bench.rule == old bench.rule and are_laid(layout, tiles, 4, bench.cells())
  claim is_same_outside_bed(layout, bench.cells(), old bench.cells())

  for quarter in 0..4 {
    proof quarter_is_a_tile(layout, quarter)
    bench.lay(layout, start_of(layout, quarter), tiles[quarter])
  }
}

inline fn lift_tiles(bench: Bench, layout: Layout) -> [Tile; 4] {
  proved require has_just_the_bed(bench.rule, layout, bench.cells()),
    bench.rule.colors <= 1 << layout.bits
  claim are_laid(layout, result, 4, bench.cells())

  var tiles = [tile.blank; 4]
  for quarter in 0..4 {
    proof quarter_is_a_tile(layout, quarter)
    tiles[quarter] = bench.lift(layout, start_of(layout, quarter))
  }

  tiles
}

inline fn start_of(layout: Layout, quarter: Int) -> Spot {
  spot(margin + (quarter % 2) * layout.width(), margin + (quarter / 2) * layout.height())
}

// The patch that has this cell nearest its middle, and where the bench is when that's laid.
pub spec fn place_around(layout: Layout, cell: Cell) -> Cell {
  layout.tile_of(Cell { x: cell.x - layout.width() / 2, y: cell.y - layout.height() / 2 })
}

pub spec fn anchor_around(layout: Layout, cell: Cell) -> Cell {
  seen_from(Cell { x: margin, y: margin }, layout.corner_of(place_around(layout, cell)))
}

// Whether the pose is that of the true ant at this time, in the patch around it.
pub spec fn is_entrance(pose: Pose, rule: Rule, layout: Layout, time: Int) -> Bool {
  ant = ant_at(rule, time)
  time >= 0 and ant_in(pose, anchor_around(layout, ant.at)) == ant
}

// Whether the tiles have the true colors of the patch at this place and time.
pub spec fn are_true(tiles: [Tile; 4], rule: Rule, layout: Layout, place: Cell, time: Int) -> Bool {
  every cell: Cell {
    if layout.area_of(place, 2).has(cell) {
      layout.color_of(tiles[quarter_at(seen_from(place, layout.tile_of(cell)))], cell)
        == color_at(rule, time, cell)
    }
  }
}

pub spec fn quarter_at(offset: Cell) -> Int { (2 * offset.y + offset.x).floor_mod(4) }

// Whether the true ant is in just such a patch at this time.
pub spec fn Patch.is_met_at(self, rule: Rule, layout: Layout, time: Int) -> Bool {
  is_entrance(@ant, rule, layout, time)
    and are_true(@tiles, rule, layout, place_around(layout, ant_at(rule, time).at), time)
}

// Whether the true ant makes this crossing, starting at this time.
pub spec fn Crossing.follows(self, rule: Rule, layout: Layout, time: Int) -> Bool {
  (start, later) = (ant_at(rule, time).at, time + @hop.steps)
  place = place_around(layout, start)
  stays_within(rule, time, later, layout.area_of(place, 2))
    and are_true(@tiles, rule, layout, place, later)
    and is_entrance(@next_entrance, rule, layout, later)
    and ant_at(rule, later).at == moved(start, Cell { x: @hop.dx, y: @hop.dy })
}

// Whether the true ant makes this crossing whenever it meets the patch.
pub spec fn Crossing.is_true(self, patch: Patch, rule: Rule, layout: Layout) -> Bool {
  opaque
  every time: Whole {
    if patch.is_met_at(rule, layout, time.value) { @follows(rule, layout, time.value) }
  }
}

// Where a patch is laid.
pub spec fn bed(layout: Layout) -> Area {
  layout.area_of(Cell { x: 0, y: 0 }, 2).moved(Cell { x: margin, y: margin })
}

// Whether the bench is all wall, but for what's left of the last patch.
pub spec fn is_bare(bench: Bench, layout: Layout) -> Bool {
  every cell: Cell {
    is_bare_at(bench.rule, layout, cell, color_on(bench.cells(), cell))
  }
}

pub spec fn is_bare_at(rule: Rule, layout: Layout, cell: Cell, color: u8) -> Bool {
  color == bench.wall or bed(layout).has(cell) and color < rule.colors
}
