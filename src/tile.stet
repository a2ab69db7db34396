// A tile is a small rectangle of cells, packed into one word.
//
// Number its cells along each row, from the south-west. Each run of eight is a *plane*, and has one
// cell in each of the word's bytes. So a shift and a mask unpack eight cells into eight bytes.
import ./rule

pub type Tile = u64

pub const blank: Tile = 0

pub const lowest_bits: u64 = 0x0101_0101_0101_0101

type CellBits = Int where 1 <= it <= 8
type SideShift = Int where 1 <= it <= 3

// A tile is 2^x_shift cells wide and 2^y_shift high.
pub table Layout | bits: CellBits | x_shift: SideShift | y_shift: SideShift {
  one_bit        | 1              | 3                  | 3
  two_bits       | 2              | 3                  | 2
  four_bits      | 4              | 2                  | 2
  eight_bits     | 8              | 2                  | 1
}

// Returns the tightest layout that has room for each color.
pub fn Layout.for_colors(colors: rule.Count) -> Layout {
  claim colors <= 1 << result.bits

  match colors {
    1..=2 => :one_bit
    3..=4 => :two_bits
    5..=16 => :four_bits
    else => :eight_bits
  }
}

// Gives each layout its own copy of `work`, with constant shifts and unrolled loops.
pub inline fn Layout.as_constant<T, E>(self, work: fn(Layout) -> T fails E) -> T {
  match self {
    :one_bit => work(:one_bit)
    :two_bits => work(:two_bits)
    :four_bits => work(:four_bits)
    :eight_bits => work(:eight_bits)
  }
}

pub inline fn Layout.width(self) -> Int { 1 << @x_shift }
pub inline fn Layout.height(self) -> Int { 1 << @y_shift }
inline fn Layout.mask(self) -> u64 { (u64(1) << @bits) - 1 }

// Returns the lowest bit of a cell. x and y may be anywhere on the grid, as the tiles repeat.
inline fn Layout.offset(self, x: Int, y: Int) -> Int {
  index = ((y & (@height() - 1)) << @x_shift) | (x & (@width() - 1))
  (index & 7) * 8 + (index >> 3) * @bits
}

pub inline fn Layout.color(self, tile: Tile, x: Int, y: Int) -> u8 {
  u8((tile >> @offset(x, y)) & @mask())
}

pub inline fn Layout.painted(self, tile: Tile, x: Int, y: Int, color: u8) -> Tile {
  require u64(color) <= @mask()

  offset = @offset(x, y)
  (tile & ~(@mask() << offset)) | (u64(color) << offset)
}

// Returns how many of the tile's cells have a color other than 0.
pub inline fn Layout.painted_count(self, tile: Tile) -> Int {
  var any_bit = tile
  for shift in 1..@bits { any_bit |= tile >> shift }
  (any_bit & (u64.max_value() / @mask())).count_ones()
}

// Returns a plane's eight cells, one in each byte.
pub inline fn Layout.plane(self, tile: Tile, number: Int) -> u64 {
  (tile >> (number * @bits)) & (lowest_bits * @mask())
}

// Returns the tile that has just this plane.
pub inline fn Layout.of_plane(self, cells: u64, number: Int) -> Tile { cells << (number * @bits) }

pub inline fn Layout.plane_count(self) -> Int { 8 / @bits }

// Returns the total of the cells' colors.
pub inline fn Layout.color_sum(self, tile: Tile) -> Int {
  lowest_of_cells = u64.max_value() / @mask()
  var sum = 0
  for bit in 0..@bits { sum += ((tile >> bit) & lowest_of_cells).count_ones() << bit }
  sum
}
