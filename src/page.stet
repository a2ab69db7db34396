// A page is a square of tiles, in rows from the south-west. A whole row of them is unpacked or
// packed at once, which becomes vector code where the caller is a `simd fn`.
import ./ant { Bounds, Point }
import ./tile { Layout, Tile, blank }

pub const shift = 3
pub const side = 1 << shift
pub const area = side * side

pub type Page = [Tile; area]

// A page's place is its column and row among the pages.
pub inline fn place_of(layout: Layout, cell: Point) -> Point {
  Point { x: cell.x >> (layout.x_shift + shift), y: cell.y >> (layout.y_shift + shift) }
}

// Returns the cells of the square at this place, among squares that have `tiles` tiles on a side.
pub inline fn cells_of(layout: Layout, place: Point, tiles: Int) -> Bounds {
  (width, height) = (tiles * layout.width(), tiles * layout.height())
  low = Point { x: place.x * width, y: place.y * height }
  Bounds { low, high: Point { x: low.x + width - 1, y: low.y + height - 1 } }
}

// Writes a byte for each cell, in rows that start `stride` apart.
pub inline fn unpack(layout: Layout, page: Page, edit cells: [u8], stride: Int) {
  for row in 0..side {
    start = row * layout.height() * stride
    edit band = cells[start..start + band_size(layout, stride)]
    var tiles = [blank; side]
    for k in 0..side { tiles[k] = page[row * side + k] }
    if layout.width() == 8 {
      for y in 0..layout.height() {
        for k in 0..side {
          band.store_le64(y * stride + 8 * k, layout.plane(tiles[k], y))
        }
      }
    } else {
      mask = u32.wrap(layout.plane(u64.max_value(), 0))
      for y in 0..layout.height() {
        for k in 0..side {
          half = u32.wrap(tiles[k] >> (y % 2 * 32))
          band.store_le32(y * stride + 4 * k, (half >> (y / 2 * layout.bits)) & mask)
        }
      }
    }
  }
}

// Reads what `unpack` writes.
pub inline fn pack(layout: Layout, edit page: Page, cells: [u8], stride: Int) {
  for row in 0..side {
    start = row * layout.height() * stride
    band = cells[start..start + band_size(layout, stride)]
    var tiles = [blank; side]
    if layout.width() == 8 {
      for y in 0..layout.height() {
        for k in 0..side {
          tiles[k] |= band.load_le64(y * stride + 8 * k) <<% (y * layout.bits)
        }
      }
    } else {
      for y in 0..layout.height() {
        for k in 0..side {
          tiles[k] |= u64(band.load_le32(y * stride + 4 * k)) <<% (y % 2 * 32 + y / 2 * layout.bits)
        }
      }
    }

    for k in 0..side { page[row * side + k] = tiles[k] }
  }
}

// A band is the cells of one row of tiles.
inline fn band_size(layout: Layout, stride: Int) -> Int {
  (layout.height() - 1) * stride + side * layout.width()
}
