// A tile is a small rectangle of cells, packed into one word.
//
// Number its cells along each row, from the south-west. Each run of eight is a *plane*, and has one
// cell in each of the word's bytes. So a shift and a mask unpack eight cells into eight bytes.
import ./history { Area, Cell }
import ./rule

pub type Tile = u64

pub const blank: Tile = 0

const lowest_bits: u64 = 0x0101_0101_0101_0101

type CellBits = Int where 1 <= it <= 8
type SideShift = Int where 1 <= it <= 3

// A tile is 2^x_shift cells wide and 2^y_shift high.
pub table Layout | bits: CellBits | x_shift: SideShift | y_shift: SideShift {
  one_bit        | 1              | 3                  | 3
  two_bits       | 2              | 3                  | 2
  four_bits      | 4              | 2                  | 2
  eight_bits     | 8              | 2                  | 1
}

// Returns the tightest layout that has room for each color.
pub fn Layout.for_colors(colors: rule.Count) -> Layout {
  claim colors <= 1 << result.bits

  match colors {
    1..=2 => :one_bit
    3..=4 => :two_bits
    5..=16 => :four_bits
    else => :eight_bits
  }
}

// Gives each layout its own copy of `work`, with constant shifts and unrolled loops.
pub inline fn Layout.as_constant<T, E>(self, work: fn(Layout) -> T fails E) -> T {
  match self {
    :one_bit => work(:one_bit)
    :two_bits => work(:two_bits)
    :four_bits => work(:four_bits)
    :eight_bits => work(:eight_bits)
  }
}

pub inline fn Layout.width(self) -> Int { 1 << @x_shift }
pub inline fn Layout.height(self) -> Int { 1 << @y_shift }
inline fn Layout.mask(self) -> u64 { (u64(1) << @bits) - 1 }

// Returns the lowest bit of a cell. x and y may be anywhere on the grid, as the tiles repeat.
inline fn Layout.offset(self, x: Int, y: Int) -> Int {
  index = ((y & (@height() - 1)) << @x_shift) | (x & (@width() - 1))
  (index & 7) * 8 + (index >> 3) * @bits
}

pub inline fn Layout.color(self, tile: Tile, x: Int, y: Int) -> u8 {
  claim result == @color_of(tile, Cell { x, y })

  u8((tile >> @offset(x, y)) & @mask())
}

// Only tests call this, to paint one cell. The ant paints on the bench, in unpacked cells.
pub inline fn Layout.painted(self, tile: Tile, x: Int, y: Int, color: u8) -> Tile {
  require u64(color) <= @mask()

  offset = @offset(x, y)
  (tile & ~(@mask() << offset)) | (u64(color) << offset)
}

// Returns how many of the tile's cells have a color other than 0.
pub inline fn Layout.painted_count(self, tile: Tile) -> Int {
  var any_bit = tile
  for shift in 1..@bits { any_bit |= tile >> shift }
  (any_bit & (u64.max_value() / @mask())).count_ones()
}

// Unpacks row y of a tile, to a byte for each cell. A plane is one row of a wide tile, or two rows
// of a narrow one.
pub inline fn Layout.unpack_row(self, tile: Tile, y: Int, edit cells: [u8], start: Int) {
  proved require 0 <= y < @height()
  claim every i in 0..cells.size {
    cells[i]
      == if start <= i < start + @width() { @color_in(tile, i - start, y) } else { (old cells)[i] }
  }

  proof row_has_its_colors(self, tile, y)
  if @width() == 8 {
    cells.store_le64(start, @wide_row(tile, y))
  } else {
    cells.store_le32(start, @narrow_row(tile, y))
  }
}

inline fn Layout.wide_row(self, tile: Tile, y: Int) -> u64 {
  (tile >> (y * @bits)) & (lowest_bits * @mask())
}

inline fn Layout.narrow_row(self, tile: Tile, y: Int) -> u32 {
  (u32.wrap(tile >> (y % 2 * 32)) >> (y / 2 * @bits)) & u32.wrap(lowest_bits * @mask())
}

// Returns the tile with its row y, which has to be blank, packed from a byte for each cell.
pub inline fn Layout.with_row(self, tile: Tile, y: Int, cells: [u8], start: Int) -> Tile {
  proved require 0 <= y < @height()
  proved require every x in 0..@width() {
    @color_in(tile, x, y) == 0 and @fits(cells.get(start + x) else 0)
  }

  claim every offset: Cell {
    if @has(offset) {
      @color_in(result, offset.x, offset.y)
        == if offset.y == y { cells[start + offset.x] } else { @color_in(tile, offset.x, offset.y) }
    }
  }

  row = if @width() == 8 { cells.load_le64(start) } else { u64(cells.load_le32(start)) }
  prove every x in 0..8 {
    byte_of(row, x) == if x < @width() { cells[start + x] } else { 0 }
  }

  proof packed_row_has_its_colors(self, tile, y, row)
  tile | @packed_row(row, y)
}

inline fn Layout.packed_row(self, row: u64, y: Int) -> Tile {
  if @width() == 8 { row <<% (y * @bits) } else { row <<% (y % 2 * 32 + y / 2 * @bits) }
}

// Returns the total of the cells' colors.
pub inline fn Layout.color_sum(self, tile: Tile) -> Int {
  lowest_of_cells = u64.max_value() / @mask()
  var sum = 0
  for bit in 0..@bits { sum += ((tile >> bit) & lowest_of_cells).count_ones() << bit }
  sum
}

pub spec fn Layout.fits(self, color: u8) -> Bool { color < 1 << @bits }

pub spec fn Layout.has(self, offset: Cell) -> Bool {
  0 <= offset.x < @width() and 0 <= offset.y < @height()
}

// The color of a cell that's measured from the tile's south-west one.
pub spec fn Layout.color_in(self, tile: Tile, x: Int, y: Int) -> u8 {
  opaque

  claim if tile == blank { result == 0 }

  if not @has(Cell { x, y }) { return 0 }
  index = y * @width() + x
  u8((tile >> (index % 8 * 8 + index / 8 * @bits)) & @mask())
}

// The same, for a cell that's anywhere on the grid.
pub spec fn Layout.color_of(self, tile: Tile, cell: Cell) -> u8 {
  corner = @corner_of(@tile_of(cell))
  @color_in(tile, cell.x - corner.x, cell.y - corner.y)
}

// The column and row of the tile that has this cell.
pub spec fn Layout.tile_of(self, cell: Cell) -> Cell {
  match self {
    :one_bit => Cell { x: cell.x >> 3, y: cell.y >> 3 }
    :two_bits => Cell { x: cell.x >> 3, y: cell.y >> 2 }
    :four_bits => Cell { x: cell.x >> 2, y: cell.y >> 2 }
    :eight_bits => Cell { x: cell.x >> 2, y: cell.y >> 1 }
  }
}

// The south-west cell of the tile in this column and row.
pub spec fn Layout.corner_of(self, place: Cell) -> Cell {
  match self {
    :one_bit => Cell { x: 8 * place.x, y: 8 * place.y }
    :two_bits => Cell { x: 8 * place.x, y: 4 * place.y }
    :four_bits => Cell { x: 4 * place.x, y: 4 * place.y }
    :eight_bits => Cell { x: 4 * place.x, y: 2 * place.y }
  }
}

// The cells of a square of tiles, from the one in this column and row.
pub spec fn Layout.area_of(self, place: Cell, tiles: Int) -> Area {
  Area { low: @corner_of(place), end: @corner_of(Cell { x: place.x + tiles, y: place.y + tiles }) }
}

spec fn byte_of(word: u64, at: Int) -> u8 {
  require 0 <= at < 8

  u8((word >> (8 * at)) & 0xff)
}

proof fn row_has_its_colors(layout: Layout, tile: Tile, y: Int) {
  require 0 <= y < layout.height()

  spec row = if layout.width() == 8 {
    layout.wide_row(tile, y)
  } else {
    u64(layout.narrow_row(tile, y))
  }

  claim every x in 0..layout.width() { byte_of(row, x) == layout.color_in(tile, x, y) }
}

proof fn packed_row_has_its_colors(layout: Layout, tile: Tile, y: Int, row: u64) {
  require 0 <= y < layout.height()
  require every x in 0..8 {
    if x < layout.width() {
      layout.color_in(tile, x, y) == 0 and layout.fits(byte_of(row, x))
    } else {
      byte_of(row, x) == 0
    }
  }

  spec packed = tile | layout.packed_row(row, y)
  claim every offset: Cell {
    if layout.has(offset) {
      layout.color_in(packed, offset.x, offset.y)
        == if offset.y == y {
          byte_of(row, offset.x)
        } else {
          layout.color_in(tile, offset.x, offset.y)
        }
    }
  } by {
    prove row & ~layout.row_mask() == 0 by { cases layout }
    if layout.has(offset) {
      packed_cell_has_its_color(layout, tile, y, row, offset.x, offset.y)
    }
  }
}

spec fn Layout.row_mask(self) -> u64 {
  (lowest_bits * @mask()) & if @width() == 8 { u64.max_value() } else { 0xffff_ffff }
}

proof fn packed_cell_has_its_color(
  layout: Layout,
  tile: Tile,
  y: Int,
  row: u64,
  x: Int,
  other: Int,
) {
  require 0 <= y < layout.height(), layout.has(Cell { x, y: other }), row & ~layout.row_mask() == 0

  spec before = layout.color_in(tile, x, other)
  claim layout.color_in(tile | layout.packed_row(row, y), x, other)
      == if other == y { before | byte_of(row, x) } else { before } by {
    cases layout, y, other
  }
}
