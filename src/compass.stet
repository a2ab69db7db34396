// The fast way to step an ant with any turns, if its table is small.
//
// Where the ant goes next is two bits, and each is kept for every sight in one word. So the next
// cell is chosen without waiting for a table in memory.
import ./bench { Move, Pose, Surface, check_inland, pose, side, spot_of, stance_of, wall }
import ./trace { Sight }

// These have a bit for each sight that sends the ant north or south, that sends it south or west,
// and that has it paint color 1.
pub type Compass { verticals: u64 = 0, backs: u64 = 0, ones: u64 = 0 }

pub fn Compass.of(moves: [Move]) -> Compass? {
  if moves.size > 64 { return none }
  var compass = Compass {}
  for sight, move in moves {
    if move.heading() is :north | :south { compass.verticals |= u64(1) << sight }
    if move.heading() is :south | :west { compass.backs |= u64(1) << sight }
    if move.paint == 1 { compass.ones |= u64(1) << sight }
  }

  compass
}

// Does what `Bench.watch` says, and returns the ant and its steps. It's faster with two colors, if
// `color_bits` is then a constant.
pub inline fn Compass.run(
  self,
  edit surface: Surface,
  color_bits: bench.ColorBits,
  start: Pose,
  limit: Int,
  see: fn(Sight) -> Bool,
) -> (Pose, Int) {
  (verticals, backs, ones) = (@verticals, @backs, @ones)
  var at: Int = spot_of(start), row = u8(stance_of(start) << color_bits), left = limit
  var color = surface.cells[at]
  while left > 0 and color != wall {
    check_inland(at)
    (north, south) = (surface.cells[at + side], surface.cells[at - side])
    (east, west) = (surface.cells[at + 1], surface.cells[at - 1])
    sight = row | color
    surface.cells[at] = if color_bits == 1 {
      u8((ones >> Int(sight % 64)) & 1)
    } else {
      surface.paints[sight]
    }

    row = surface.rows[sight]

    goes_back = (backs >> Int(sight % 64)) & 1 != 0
    in_column = if goes_back { south } else { north }
    in_row = if goes_back { west } else { east }
    at_column = if goes_back { at - side } else { at + side }
    at_row = if goes_back { at - 1 } else { at + 1 }

    is_vertical = (verticals >> Int(sight % 64)) & 1 != 0
    color = if is_vertical { in_column } else { in_row }
    at = if is_vertical { at_column } else { at_row }
    left -= 1
    if not see(u32(sight)) { break }
  }

  (pose(at, Int(row) >> color_bits), limit - left)
}
