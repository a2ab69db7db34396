// The fast way to step an ant with any turns, if its table is small.
//
// Where the ant goes next is two bits, and each is kept for every sight in one word. So the next
// cell is chosen without waiting for a table in memory.
import ./bench { Move, Pose, Surface, check_inland, pose, side, spot_of, stance_of, wall }
import ./board { Board, board_of, step_for }
import ./rule { Rule }
import ./trace { Sight }

// These have a bit for each sight that sends the ant north or south, that sends it south or west,
// and that has it paint color 1.
pub type Compass {
  verticals: u64,
  backs: u64,
  ones: u64,
  pub readonly moves: ProofOnly<List<Move>>,
}
  claim are_bits_for(@moves, @verticals, @backs, @ones)

spec fn are_bits_for(moves: [Move], verticals: u64, backs: u64, ones: u64) -> Bool {
  moves.size <= 64 and every sight, move in moves {
    has_bit(verticals, sight) == (move.heading() is :north | :south)
      and has_bit(backs, sight) == (move.heading() is :south | :west)
      and has_bit(ones, sight) == (move.paint == 1)
  }
}

pub fn Compass.of(moves: [Move]) -> Compass? {
  claim if result is some(compass) { compass.moves == moves and moves.size <= 64 }

  if moves.size > 64 { return none }
  Compass {
    verticals: bench.bits_where(moves, move => move.heading() is :north | :south),
    backs: bench.bits_where(moves, move => move.heading() is :south | :west),
    ones: bench.bits_where(moves, move => move.paint == 1),
    moves: proof_only(moves),
  }
}

// Does what `Bench.watch` says, and returns the ant and its steps. It's faster with two colors, if
// `color_bits` is then a constant.
pub inline fn Compass.run(
  self,
  edit surface: Surface,
  rule: ProofOnly<Rule>,
  color_bits: bench.ColorBits,
  start: Pose,
  limit: Int,
  see: fn(Sight) -> Bool,
) -> (Pose, Int) {
  spec first = board_of(old surface.cells, start)
  proved require first.suits(rule), bench.are_moves_for(rule, color_bits, @moves)
  proved require bench.are_copied(@moves, surface.paints, surface.rows)
  claim first.after(rule, result.1) == board_of(surface.cells, result.0)
  claim surface.paints == old surface.paints and surface.rows == old surface.rows

  spec var stance = stance_of(start)
  (verticals, backs, ones) = (@verticals, @backs, @ones)
  var at: Int = spot_of(start), row = u8(stance_of(start) << color_bits), left = limit
  var color = surface.cells[at]
  while left > 0 and color != wall {
    invariant first.after(rule, limit - left) == Board { cells: surface.cells, at, stance }
    invariant row == stance << color_bits and 0 <= at < side * side and color == surface.cells[at]

    proof bench.sight_has_its_parts(stance, color, color_bits, 4 * rule.states)
    prove @moves[row + color].is_for(rule, color_bits, row + color)
    spec stance = step_for(rule, stance, color).stance

    check_inland(at)
    (north, south) = (surface.cells[at + side], surface.cells[at - side])
    (east, west) = (surface.cells[at + 1], surface.cells[at - 1])
    sight = row | color
    surface.cells[at] = if color_bits == 1 {
      u8((ones >> Int(sight % 64)) & 1)
    } else {
      surface.paints[sight]
    }

    row = surface.rows[sight]

    goes_back = (backs >> Int(sight % 64)) & 1 != 0
    in_column = if goes_back { south } else { north }
    in_row = if goes_back { west } else { east }
    at_column = if goes_back { at - side } else { at + side }
    at_row = if goes_back { at - 1 } else { at + 1 }

    is_vertical = (verticals >> Int(sight % 64)) & 1 != 0
    color = if is_vertical { in_column } else { in_row }
    at = if is_vertical { at_column } else { at_row }
    left -= 1
    if not see(u32(sight)) { break }
  }

  (pose(at, Int(row) >> color_bits), limit - left)
}
