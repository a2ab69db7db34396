// The bench, where the ant takes its steps. Tiles are unpacked onto it, to a byte for each cell,
// and everything else is wall. So a step needs no coordinates.
import ./ant { Ant, Heading, Point }
import ./rule { Rule }
import ./tile { Layout, Tile }

pub const side = 512

const wall: u8 = rule.max_count
const spot_bits = 18

// A place on the bench, counted along its rows from the south-west.
pub type Spot = Int where 0 <= it < side * side

pub inline fn spot(x: Int, y: Int) -> Spot { y * side + x }

// An ant on the bench: its spot in the low bits, then its heading, and then its state.
pub type Pose = u32

// `anchor` is the cell of the grid that's at the bench's south-west corner.
pub inline fn pose_of(ant: Ant, anchor: Point) -> Pose {
  cell = ant.at.minus(anchor)
  pose(spot(cell.x, cell.y), stance(ant.state, ant.heading))
}

pub inline fn ant_of(pose: Pose, anchor: Point) -> Ant {
  Ant {
    at: anchor.plus(Point { x: spot_of(pose) % side, y: spot_of(pose) / side }),
    heading: Heading.all[stance_of(pose) % 4],
    state: u8(stance_of(pose) / 4),
  }
}

inline fn stance(state: u8, heading: Heading) -> Int { Int(state) * 4 + Int(heading) }
inline fn pose(at: Spot, stance: Int) -> Pose { u32(at | (stance << spot_bits)) }
inline fn spot_of(pose: Pose) -> Spot { Int(pose) % (1 << spot_bits) }
inline fn stance_of(pose: Pose) -> Int { Int(pose) >> spot_bits }

type Shift = u8 where it < 32

// An action, worked out for one heading. `shift` picks the next cell from among the neighbors, and
// `row` is where the moves for the next step begin.
type Move { paint: u8 = 0, shift: Shift = 0, offset: i16 = 0, row: u32 = 0 }

// The methods take the layout, though it never changes, so that a caller can pass a constant.
pub type Bench { moves: List<Move>, cells: Box<[u8; side * side]> }

pub fn Bench.new(rule: Rule, layout: Layout) -> Bench {
  var moves = List.filled((rule.states * 4) << layout.bits, Move {})
  for state in 0..rule.states {
    for heading in Heading.all {
      for color in 0..rule.colors {
        action = rule.action(u8(state), u8(color))
        next = Ant { heading }.after(action)
        moves[(stance(u8(state), heading) << layout.bits) + color] = Move {
          paint: action.paint,
          shift: u8(8 * Int(next.heading)),
          offset: i16(next.at.y * side + next.at.x),
          row: u32(stance(next.state, next.heading) << layout.bits),
        }
      }
    }
  }

  Bench { moves, cells: Box.of([wall; side * side]) }
}

// Walks the ant until it stands on a wall, or has taken `limit` steps. Returns it, and its steps.
pub inline fn Bench.run(edit self, layout: Layout, start: Pose, limit: Int) -> (Pose, Int) {
  edit cells = @cells.value
  var at: Int = spot_of(start), row = stance_of(start) << layout.bits, steps = 0
  var color = cells[at]
  while steps < limit and color != wall {
    // Reading all four in advance is faster than waiting to learn which one is next.
    neighbors = u32(cells[at + side])
      | (u32(cells[at + 1]) << 8)
      | ((u32(cells[at - side]) << 16) | (u32(cells[at - 1]) << 24))
    move = @moves[row + color]
    cells[at] = move.paint
    color = u8.wrap(neighbors >> move.shift)
    at += move.offset
    row = move.row
    steps += 1
  }

  (pose(at, row >> layout.bits), steps)
}

// Unpacks a tile, with its south-west cell at `start`.
pub inline fn Bench.lay(edit self, layout: Layout, start: Spot, tile: Tile) {
  for number in 0..layout.plane_count() {
    @store_plane(layout, start, number, layout.plane(tile, number))
  }
}

// Packs the tile that was laid at `start`.
pub inline fn Bench.lift(self, layout: Layout, start: Spot) -> Tile {
  var packed = tile.blank
  for number in 0..layout.plane_count() {
    packed |= layout.of_plane(@load_plane(layout, start, number), number)
  }

  packed
}

pub inline fn Bench.wall_off(edit self, layout: Layout, start: Spot) {
  for number in 0..layout.plane_count() {
    @store_plane(layout, start, number, u64(wall) * tile.lowest_bits)
  }
}

// A plane is one row of a wide tile, or two rows of a narrow one.
inline fn Bench.store_plane(edit self, layout: Layout, start: Spot, number: Int, plane: u64) {
  if layout.width() == 8 {
    @cells.value.store_le64(start + number * side, plane)
  } else {
    @cells.value.store_le32(start + 2 * number * side, u32.wrap(plane))
    @cells.value.store_le32(start + (2 * number + 1) * side, u32(plane >> 32))
  }
}

inline fn Bench.load_plane(self, layout: Layout, start: Spot, number: Int) -> u64 {
  if layout.width() == 8 { return @cells.value.load_le64(start + number * side) }
  south = @cells.value.load_le32(start + 2 * number * side)
  north = @cells.value.load_le32(start + (2 * number + 1) * side)
  u64(south) | (u64(north) << 32)
}
