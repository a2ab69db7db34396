// Walking without the memo. In disorder no patch comes up twice, and packing, hashing and looking
// up each one would triple the time. A stroll unpacks each page just once, when the ant first gets
// to it, and packs them all at the end.
part proofs/stroll

import ./ant { Ant, Bounds, Point }
import ./bench { Bench, Pacer, ant_of, pose_of, side, spot, spot_of, stance_of, wall }
import ./board { ant_in, board_of, cell_at, color_on, widened }
import ./grid { Grid, unused_column }
import ./history { Area, Cell, ant_at, cell_of, color_at, moved, place_of, seen_from }
import ./page { Page }
import ./patch
import ./rule { Rule }
import ./tile { Layout, Tile }
import ./tree { Address, index_of, page_address, up }

// The part of the bench that a stroll may use. It's whole tiles in any layout, and leaves a wall
// between itself and both the bench's edges and the place for patches.
const field = Bounds {
  low: Point { x: 8, y: patch.top_row + 8 },
  high: Point { x: side - 9, y: side - 9 },
}

// Until it's finished, the grid is out of date on the pages that it has `laid`.
pub type Stroll { pub ant: Pacer, anchor: Point, laid: List<Point> = [] }

// Whether the grid and the ant are just as this many single steps would leave them, with nothing
// out on the bench.
pub spec fn is_at_rest(bench: Bench, grid: Grid, ant: Ant, steps: Int) -> Bool {
  steps >= 0
    and place_of(ant) == ant_at(bench.rule, steps)
    and grid.shows(bench.rule, steps)
    and patch.is_bare(bench, grid.layout)
}

// Whether the ant is where single steps would have it, and so is each color: on the bench if its
// cell has been laid, and otherwise on the grid.
pub spec fn Stroll.is_true(self, bench: Bench, grid: Grid) -> Bool {
  opaque
  @is_placed(bench.rule) and @has_out(@laid, bench, grid)
}

pub fn Stroll.new(start: Ant, steps: Int) -> Stroll {
  claim result.is_fresh(start, steps)

  middle = side / 2
  anchor = Point { x: (start.at.x & ~7) - middle, y: (start.at.y & ~7) - middle }
  Stroll { ant: Pacer { pose: pose_of(start, anchor), steps }, anchor }
}

pub inline fn Stroll.ant_cell(self) -> Point { ant_of(@ant.pose, @anchor).at }

// Sees that the ant's cell is on the bench. Returns false if the ant has left the field.
pub simd fn Stroll.make_way(edit self, edit bench: Bench, edit grid: Grid) -> Bool {
  proved require @is_true(bench, grid)
  claim @is_true(bench, grid) and @ant == old @ant
  claim bench.rule == old bench.rule and grid.is_in_era_of(old grid)

  if not bench.is_on_wall(@ant.pose) { return true }
  cell = @ant_cell()
  if not field.has(cell.minus(@anchor)) { return false }

  place = page.place_of(grid.layout, cell)
  spec (before, bare, earlier) = (self, bench, grid)
  proof wall_is_not_laid(self, bench, grid)
  id = grid.own_page(place)
  @laid.push(place)
  tiles = grid.page(id)
  grid.layout.as_constant(layout => lay_page(edit bench, layout, @anchor, place, tiles))
  proof {
    tree.look_at(grid.tree(), page_address(cell_of(place)))
    page_is_laid(before, bare, earlier, self, bench, grid, place, tiles)
  }

  true
}

// Brings the grid up to date, clears the bench, and returns the ant.
pub simd fn Stroll.finish(take self, edit bench: Bench, edit grid: Grid) -> Ant {
  proved require @is_true(bench, grid)
  claim is_at_rest(bench, grid, result, @ant.steps)
  claim bench.rule == old bench.rule and grid.is_in_era_of(old grid)

  for done, place in @laid {
    invariant bench.rule == old bench.rule and grid.is_in_era_of(old grid)

    // The stroll stays true, with fewer and fewer pages out on the bench.
    invariant @has_out(@laid[done..], bench, grid)

    spec (laid_out, earlier) = (bench, grid)
    proof laid_colors_fit(self, @laid[done..], bench, grid)
    id = grid.own_page(place)
    var tiles = copy grid.page(id)
    proof tree.look_at(grid.tree(), page_address(cell_of(place)))
    spec stale = tiles
    grid.layout.as_constant(layout => take_up_page(edit bench, layout, @anchor, place, edit tiles))
    grid.store_page(id, proof_only(cell_of(place)), tiles)
    proof page_is_taken_up(self, @laid[done..], laid_out, earlier, stale, bench, grid, tiles)
  }

  proof nothing_is_out(self, bench, grid)
  ant_of(@ant.pose, @anchor)
}

// Unpacks as much of the page at this place as is in the field.
inline fn lay_page(edit bench: Bench, layout: Layout, anchor: Point, place: Point, tiles: Page) {
  spec plot = Plot { layout, anchor: cell_of(anchor), place: cell_of(place) }
  proved require is_aligned(anchor)
  claim bench.rule == old bench.rule
    and plot.is_laid(page.area, tiles, bench.cells(), old bench.cells())

  cells = on_bench(layout, anchor, place)
  if field.holds(cells) {
    proof whole_page_is_in_field(plot)
    bench.lay_page(layout, spot(cells.low.x, cells.low.y), tiles)
    return
  }

  for index in 0..page.area {
    invariant bench.rule == old bench.rule
      and plot.is_laid(index, tiles, bench.cells(), old bench.cells())

    corner = corner_of_tile(layout, cells, index)
    proof tile_is_in_or_out(plot, index, cell_of(corner))
    if field.has(corner) { bench.lay(layout, spot(corner.x, corner.y), tiles[index]) }
  }
}

// Packs what `lay_page` unpacked, and walls it off.
inline fn take_up_page(
  edit bench: Bench,
  layout: Layout,
  anchor: Point,
  place: Point,
  edit tiles: Page,
) {
  spec plot = Plot { layout, anchor: cell_of(anchor), place: cell_of(place) }
  proved require is_aligned(anchor)
  proved require every cell: Cell {
    if plot.has(cell) { layout.fits(color_on(bench.cells(), cell)) }
  }

  claim bench.rule == old bench.rule
  claim plot.is_taken_up(page.area, tiles, old tiles, bench.cells(), old bench.cells())

  cells = on_bench(layout, anchor, place)
  if field.holds(cells) {
    proof whole_page_is_in_field(plot)
    bench.take_up_page(layout, spot(cells.low.x, cells.low.y), edit tiles)
    return
  }

  for index in 0..page.area {
    invariant plot.is_taken_up(index, tiles, old tiles, bench.cells(), old bench.cells())

    corner = corner_of_tile(layout, cells, index)
    proof tile_is_in_or_out(plot, index, cell_of(corner))
    if field.has(corner) {
      tiles[index] = bench.lift(layout, spot(corner.x, corner.y))
      bench.wall_off(spot(corner.x, corner.y), layout.width(), layout.height())
    }
  }
}

inline fn on_bench(layout: Layout, anchor: Point, place: Point) -> Bounds {
  spec area = Plot { layout, anchor: cell_of(anchor), place: cell_of(place) }.whole_page()
  claim cell_of(result.low) == area.low
    and moved(cell_of(result.high), Cell { x: 1, y: 1 }) == area.end

  cells = page.cells_of(layout, place, page.side)
  Bounds { low: cells.low.minus(anchor), high: cells.high.minus(anchor) }
}

inline fn corner_of_tile(layout: Layout, cells: Bounds, index: Int) -> Point {
  claim cell_of(result)
    == moved(cell_of(cells.low), layout.corner_of(Cell { x: index % 8, y: index / 8 }))

  cells.low.plus(Point {
    x: index % page.side * layout.width(),
    y: index / page.side * layout.height(),
  })
}
