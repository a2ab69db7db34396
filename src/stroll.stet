// Walking without the memo. In disorder no patch comes up twice, and packing, hashing and looking
// up each one would triple the time. A stroll unpacks each page just once, when the ant first gets
// to it, and packs them all at the end.
import ./ant { Ant, Bounds, Point }
import ./bench { Bench, Pacer, ant_of, pose_of, side, spot }
import ./grid { Grid }
import ./history
import ./page
import ./patch
import ./tile { Layout }

// The part of the bench that a stroll may use. It's whole tiles in any layout, and leaves a wall
// between itself and both the bench's edges and the place for patches.
const field = Bounds {
  low: Point { x: 8, y: patch.top_row + 8 },
  high: Point { x: side - 9, y: side - 9 },
}

// Until it's finished, the grid is out of date on the pages that it has `laid`.
pub type Stroll { pub ant: Pacer, anchor: Point, laid: List<Point> = [] }

pub fn Stroll.new(start: Ant, steps: Int) -> Stroll {
  middle = side / 2
  anchor = Point { x: (start.at.x & ~7) - middle, y: (start.at.y & ~7) - middle }
  Stroll { ant: Pacer { pose: pose_of(start, anchor), steps }, anchor }
}

// Sees that the ant's cell is on the bench. Returns false if the ant has left the field.
pub simd fn Stroll.make_way(edit self, edit bench: Bench, edit grid: Grid) -> Bool {
  if not bench.is_on_wall(@ant.pose) { return true }
  cell = ant_of(@ant.pose, @anchor).at
  if not field.has(cell.minus(@anchor)) { return false }

  place = page.place_of(grid.layout, cell)
  id = grid.own_page(place)
  @laid.push(place)
  grid.layout.as_constant(layout => {
    cells = @on_bench(layout, place)
    if field.holds(cells) {
      bench.lay_page(layout, spot(cells.low.x, cells.low.y), grid.page(id))
    } else {
      each_tile_in_field(layout, cells, (index, corner) => {
        bench.lay(layout, corner, grid.page(id)[index])
      })
    }
  })

  true
}

// Brings the grid up to date, clears the bench, and returns the ant.
pub simd fn Stroll.finish(take self, edit bench: Bench, edit grid: Grid) -> Ant {
  for place in @laid {
    id = grid.own_page(place) catch _ { panic("the page was made before it was laid") }
    var tiles = copy grid.page(id)
    grid.layout.as_constant(layout => {
      cells = @on_bench(layout, place)
      if field.holds(cells) {
        bench.take_up_page(layout, spot(cells.low.x, cells.low.y), edit tiles)
      } else {
        each_tile_in_field(layout, cells, (index, corner) => {
          tiles[index] = bench.lift(layout, corner)
          bench.wall_off(corner, layout.width(), layout.height())
        })
      }
    })

    grid.store_page(id, proof_only(history.cell_of(place)), tiles)
  }

  ant_of(@ant.pose, @anchor)
}

inline fn Stroll.on_bench(self, layout: Layout, place: Point) -> Bounds {
  cells = page.cells_of(layout, place, page.side)
  Bounds { low: cells.low.minus(@anchor), high: cells.high.minus(@anchor) }
}

// Calls `visit` with the index and the spot of each of a page's tiles that's in the field.
inline fn each_tile_in_field(layout: Layout, cells: Bounds, visit: fn(Int, bench.Spot)) {
  for row in 0..page.side {
    for column in 0..page.side {
      corner = cells.low.plus(Point { x: column * layout.width(), y: row * layout.height() })
      if field.has(corner) { visit(row * page.side + column, spot(corner.x, corner.y)) }
    }
  }
}
