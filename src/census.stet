// Adds up the paint on a grid, going just once through each part that's shared.
import ./ant { Bounds, Point }
import ./grid { Grid, Part }
import ./page { Page }
import ./pool { Id }
import ./tile { Layout, Tile, blank }

// How many cells and tiles aren't blank, and the least bounds that hold them and the origin.
pub data Census { painted: Int, tiles: Int, bounds: Bounds }

pub fn Census.of(grid: Grid) -> Census {
  var ledger = Ledger.new(grid), total = Tally {}
  grid.each_root(root => total.add(ledger.tally(grid, root), grid.cells_of(root).low))
  bounds = (total.bounds else Bounds.of(ant.origin)).including(ant.origin)
  Census { painted: total.painted, tiles: total.tiles, bounds }
}

// The paint on one part. The bounds are measured from its south-west cell.
pub data Tally { painted: Int = 0, tiles: Int = 0, color_sum: Int = 0, bounds: Bounds? = none }

fn Tally.add(edit self, inner: Tally, offset: Point) {
  bounds = inner.bounds else return
  @painted += inner.painted
  @tiles += inner.tiles
  @color_sum += inner.color_sum
  @include(bounds.low.plus(offset))
  @include(bounds.high.plus(offset))
}

fn Tally.include(edit self, cell: Point) {
  @bounds = (@bounds else Bounds.of(cell)).including(cell)
}

const recent_pages = 61

// Remembers the tallies of one grid, which mustn't change meanwhile. There may be very many pages,
// so it keeps only the recent ones.
pub type Ledger { nodes: Map<Id, Tally>, pages: [(Id, Tally); recent_pages] }

pub fn Ledger.new(grid: Grid) -> Ledger {
  // The grid's budget has room for a tally of each node, but not for the map to be regrown.
  var nodes = Map<Id, Tally>()
  nodes.reserve(grid.node_count())
  Ledger { nodes, pages: [(pool.nothing, Tally {}); recent_pages] }
}

pub fn Ledger.tally(edit self, grid: Grid, part: Part) -> Tally {
  if part.level == 0 {
    edit known = @pages[part.id % recent_pages]
    if known.0 != part.id {
      known = (part.id, page_tally(grid.layout, grid.page(part.id)))
    }

    return known.1
  }

  if @nodes.get(part.id) is some(known) { return known }
  corner = grid.cells_of(part).low
  var total = Tally {}
  grid.each_part(
    part,
    inner => total.add(@tally(grid, inner), grid.cells_of(inner).low.minus(corner)),
  )
  @nodes[part.id] = total
  total
}

simd fn page_tally(any_layout: Layout, tiles: Page) -> Tally {
  any_layout.as_constant(layout => {
    // Each column's tiles are laid over each other, and so are each row's.
    var tally = Tally {}, columns = [blank; page.side], rows = [blank; page.side]
    for index, tile in tiles {
      tally.painted += layout.painted_count(tile)
      tally.tiles += Int(tile != blank)
      tally.color_sum += layout.color_sum(tile)
      columns[index % page.side] |= tile
      rows[index / page.side] |= tile
    }

    (west, east) = outermost(columns) else return tally
    (south, north) = outermost(rows) else return tally
    tally.bounds = Bounds {
      low: Point {
        x: west * layout.width() + paint_bounds(layout, columns[west]).low.x,
        y: south * layout.height() + paint_bounds(layout, rows[south]).low.y,
      },
      high: Point {
        x: east * layout.width() + paint_bounds(layout, columns[east]).high.x,
        y: north * layout.height() + paint_bounds(layout, rows[north]).high.y,
      },
    }

    tally
  })
}

fn outermost(tiles: [Tile]) -> (Int, Int)? {
  (try tiles.find_where(tile => tile != blank), try tiles.find_last_where(tile => tile != blank))
}

// The tile mustn't be blank.
inline fn paint_bounds(layout: Layout, tile: Tile) -> Bounds {
  var columns = 0, rows = 0
  for y in 0..layout.height() {
    for x in 0..layout.width() {
      is_painted = Int(layout.color(tile, x, y) != 0)
      columns |= is_painted << x
      rows |= is_painted << y
    }
  }

  Bounds {
    low: Point { x: columns.trailing_zeros(), y: rows.trailing_zeros() },
    high: Point { x: columns.bit_width() - 1, y: rows.bit_width() - 1 },
  }
}
