// A page is a square of tiles, in rows from the south-west. A whole row of them is unpacked or
// packed at once, which becomes vector code where the caller is a `simd fn`.
import ./ant { Bounds, Point }
import ./bench
import ./board { cell_at, color_on }
import ./history { Cell, moved, seen_from }
import ./tile { Layout, Tile, blank }

pub const shift = 3
pub const side = 1 << shift
pub const area = side * side

pub type Page = [Tile; area]

// A page's place is its column and row among the pages.
pub inline fn place_of(layout: Layout, cell: Point) -> Point {
  Point { x: cell.x >> (layout.x_shift + shift), y: cell.y >> (layout.y_shift + shift) }
}

// Returns the cells of the square at this place, among squares that have `tiles` tiles on a side.
pub inline fn cells_of(layout: Layout, place: Point, tiles: Int) -> Bounds {
  (width, height) = (tiles * layout.width(), tiles * layout.height())
  low = Point { x: place.x * width, y: place.y * height }
  Bounds { low, high: Point { x: low.x + width - 1, y: low.y + height - 1 } }
}

// Unpacked rows of cells start this far apart.
pub const stride = bench.side

// Writes a byte for each cell.
pub inline fn unpack(layout: Layout, page: Page, edit cells: [u8]) {
  claim every i in 0..cells.size {
    cells[i]
      == if is_in_rows(layout, side, cell_at(i)) {
        color_on_page(layout, page, cell_at(i))
      } else {
        (old cells)[i]
      }
  }

  for row in 0..side {
    invariant every i in 0..cells.size {
      cells[i]
        == if is_in_rows(layout, row, cell_at(i)) {
          color_on_page(layout, page, cell_at(i))
        } else {
          (old cells)[i]
        }
    }

    start = row * layout.height() * stride
    var tiles = [blank; side]
    for k in 0..side { tiles[k] = page[row * side + k] }
    unpack_band(layout, tiles, edit cells[start..start + band_size(layout)])
  }
}

inline fn unpack_band(layout: Layout, tiles: [Tile; side], edit band: [u8]) {
  claim every i in 0..band.size {
    band[i]
      == if is_in_rows(layout, 1, cell_at(i)) {
        color_on_page(layout, tiles, cell_at(i))
      } else {
        (old band)[i]
      }
  }

  for y in 0..layout.height() {
    for k in 0..side {
      invariant every i in 0..band.size {
        band[i]
          == if is_done(layout, y, k, cell_at(i)) {
            color_on_page(layout, tiles, cell_at(i))
          } else {
            (old band)[i]
          }
      }

      layout.unpack_row(tiles[k], y, edit band, y * stride + k * layout.width())
    }
  }
}

// Reads what `unpack` writes.
pub inline fn pack(layout: Layout, edit page: Page, cells: [u8]) {
  proved require every cell: Cell {
    if is_in_rows(layout, side, cell) { layout.fits(color_on(cells, cell)) }
  }

  claim every cell: Cell {
    if is_in_rows(layout, side, cell) { color_on_page(layout, page, cell) == color_on(cells, cell) }
  }

  for row in 0..side {
    invariant every cell: Cell {
      if is_in_rows(layout, row, cell) {
        color_on_page(layout, page, cell) == color_on(cells, cell)
      }
    }

    start = row * layout.height() * stride
    band = cells[start..start + band_size(layout)]
    spec corner = layout.corner_of(Cell { x: 0, y: row })
    prove every cell: Cell {
      if is_in_rows(layout, 1, cell) {
        color_on(band, cell) == color_on(cells, moved(cell, corner))
      }
    }

    tiles = packed_band(layout, band)
    prove every cell: Cell {
      if is_in_rows(layout, side, cell) and layout.tile_of(cell).y == row {
        color_on_page(layout, tiles, seen_from(corner, cell)) == color_on(cells, cell)
      }
    }

    for k in 0..side { page[row * side + k] = tiles[k] }
  }
}

inline fn packed_band(layout: Layout, band: [u8]) -> [Tile; side] {
  proved require every cell: Cell {
    if is_in_rows(layout, 1, cell) { layout.fits(color_on(band, cell)) }
  }

  claim every cell: Cell {
    if is_in_rows(layout, 1, cell) { color_on_page(layout, result, cell) == color_on(band, cell) }
  }

  var tiles = [blank; side]
  for y in 0..layout.height() {
    invariant is_packed_so_far(layout, tiles, band, y, 0)

    for k in 0..side {
      invariant is_packed_so_far(layout, tiles, band, y, k)

      prove every x in 0..layout.width() {
        layout.color_in(tiles[k], x, y) == 0
          and layout.fits(band.get(y * stride + k * layout.width() + x) else 0)
      } by {
        cell = Cell { x: k * layout.width() + x, y }
        prove color_on_page(layout, tiles, cell) == 0 and layout.fits(color_on(band, cell))
      }

      tiles[k] = layout.with_row(tiles[k], y, band, y * stride + k * layout.width())
    }
  }

  tiles
}

// A band is the cells of one row of tiles.
inline fn band_size(layout: Layout) -> Int {
  (layout.height() - 1) * stride + side * layout.width()
}

// Whether the cell is on the first few rows of a page's tiles.
pub spec fn is_in_rows(layout: Layout, rows: Int, cell: Cell) -> Bool {
  place = layout.tile_of(cell)
  0 <= place.x < side and 0 <= place.y < rows
}

pub spec fn color_on_page(layout: Layout, tiles: [Tile], cell: Cell) -> u8 {
  place = layout.tile_of(cell)
  layout.color_of(tiles.get(place.y * side + place.x) else blank, cell)
}

// Whether the cell comes before tile k's part of row y.
spec fn is_done(layout: Layout, y: Int, k: Int, cell: Cell) -> Bool {
  is_in_rows(layout, 1, cell) and (cell.y < y or cell.y == y and layout.tile_of(cell).x < k)
}

spec fn is_packed_so_far(layout: Layout, tiles: [Tile], band: [u8], y: Int, k: Int) -> Bool {
  every cell: Cell {
    if is_in_rows(layout, 1, cell) {
      color_on_page(layout, tiles, cell)
        == if is_done(layout, y, k, cell) { color_on(band, cell) } else { 0 }
    }
  }
}
