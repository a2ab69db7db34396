// Crossing a patch, which is two tiles wide and two high.
//
// An ant enters a lone tile at its edge, and often steps straight back out. But patches overlap, so
// there's always one that has the ant near its middle, and a crossing takes many times more steps.
import ./ant { Ant, Heading, Point }
import ./rule { Rule }
import ./tile { Layout, Tile }

// A crossing is cut off here, since an ant may never leave its patch.
pub const max_steps = 4096

// A patch is unpacked for a crossing, to a byte for each cell, with a wall all around it.
const wall: u8 = rule.max_count
const stride = 32
const bench_size = 18 * stride
const corner = stride + 8  // This is where the south-west cell goes.

// An ant in a patch, or just outside it: its place on the bench, then its heading and its state.
pub type Pose = u32

pub inline fn pose_of(ant: Ant, patch_corner: Point) -> Pose {
  cell = ant.at.minus(patch_corner)
  pose(corner + cell.y * stride + cell.x, stance(ant.state, ant.heading))
}

pub inline fn ant_of(pose: Pose, patch_corner: Point) -> Ant {
  at = Int(pose & 0xffff)
  cell = Point { x: at % stride - corner % stride, y: at / stride - corner / stride }
  Ant { at: patch_corner.plus(cell), heading: Heading.all[(pose >> 16) & 3], state: u8(pose >> 18) }
}

inline fn pose(at: Int, stance: Int) -> Pose { u32(at | (stance << 16)) }
inline fn stance(state: u8, heading: Heading) -> Int { Int(state) * 4 + Int(heading) }

// The tiles are the south-west, south-east, north-west and north-east ones.
pub data Patch { tiles: [Tile; 4], ant: Pose }

pub data Crossing { after: Patch, steps: Int }

// An action, worked out for one heading. `row` is where the moves for the next step begin.
type Move { paint: u8 = 0, offset: i16 = 0, row: u32 = 0 }

pub type Bench { layout: Layout, moves: List<Move>, cells: [u8; bench_size] }

pub fn Bench.new(rule: Rule, layout: Layout) -> Bench {
  var moves = List.filled((rule.states * 4) << layout.bits, Move {})
  for state in 0..rule.states {
    for heading in Heading.all {
      for color in 0..rule.colors {
        action = rule.action(u8(state), u8(color))
        next = Ant { heading }.after(action)
        moves[(stance(u8(state), heading) << layout.bits) + color] = Move {
          paint: action.paint,
          offset: i16(next.at.y * stride + next.at.x),
          row: u32(stance(next.state, next.heading) << layout.bits),
        }
      }
    }
  }

  Bench { layout, moves, cells: [wall; bench_size] }
}

// Walks the ant until it's out of the patch, or has taken `limit` steps.
pub fn Bench.cross(edit self, patch: Patch, limit: Int) -> Crossing {
  // Each layout gets its own copy of the code, with constant shifts and unrolled loops.
  match @layout {
    :one_bit => @cross_as(:one_bit, patch, limit)
    :two_bits => @cross_as(:two_bits, patch, limit)
    :four_bits => @cross_as(:four_bits, patch, limit)
    :eight_bits => @cross_as(:eight_bits, patch, limit)
  }
}

inline fn Bench.cross_as(edit self, layout: Layout, patch: Patch, limit: Int) -> Crossing {
  for quarter in 0..4 {
    unpack(layout, patch.tiles[quarter], edit @cells, start_of(layout, quarter))
  }

  var at = Int(patch.ant & 0xffff), row = Int(patch.ant >> 16) << layout.bits, steps = 0
  while steps < limit {
    color = @cells[at]
    if color == wall { break }
    move = @moves[row + color]
    @cells[at] = move.paint
    at += move.offset
    row = move.row
    steps += 1
  }

  var tiles = [tile.blank; 4]
  for quarter in 0..4 {
    tiles[quarter] = pack(layout, @cells, start_of(layout, quarter))
  }

  Crossing { after: Patch { tiles, ant: pose(at, row >> layout.bits) }, steps }
}

inline fn start_of(layout: Layout, quarter: Int) -> Int {
  corner + (quarter / 2) * layout.height() * stride + (quarter % 2) * layout.width()
}

// A plane is one row of a wide tile, or two rows of a narrow one.
inline fn unpack(layout: Layout, tile: Tile, edit cells: [u8], start: Int) {
  for number in 0..layout.plane_count() {
    plane = layout.plane(tile, number)
    if layout.width() == 8 {
      cells.store_le64(start + number * stride, plane)
    } else {
      cells.store_le32(start + 2 * number * stride, u32.wrap(plane))
      cells.store_le32(start + (2 * number + 1) * stride, u32(plane >> 32))
    }
  }
}

inline fn pack(layout: Layout, cells: [u8], start: Int) -> Tile {
  var packed = tile.blank
  for number in 0..layout.plane_count() {
    plane = if layout.width() == 8 {
      cells.load_le64(start + number * stride)
    } else {
      south = cells.load_le32(start + 2 * number * stride)
      north = cells.load_le32(start + (2 * number + 1) * stride)
      u64(south) | (u64(north) << 32)
    }

    packed |= layout.of_plane(plane, number)
  }

  packed
}
