// The fast way to step an ant that has one state, and only ever turns left or right.
//
// Such an ant steps along a row and along a column by turns, so each step is a choice of two cells.
// A step mostly waits for its cell to be read, and here it needn't: the four cells that the ant can
// be on two steps from now are read in advance, and each choice halves them.
import ./ant { Heading }
import ./bench { Pose, Surface, check_inland, pose, side, spot_of, stance_of, wall }
import ./rule { Rule }
import ./trace { Sight }

// `lefts` has a bit for each color that the ant turns left on.
pub type Zigzag { lefts: u64 }

pub fn Zigzag.of(rule: Rule) -> Zigzag? {
  if rule.states > 1 or rule.colors > 64 { return none }
  var lefts: u64 = 0
  for color, action in rule.actions {
    if action.turn is :straight | :back { return none }
    if action.turn is :left { lefts |= u64(1) << color }
  }

  Zigzag { lefts }
}

pub inline fn faces_along_row(ant: Pose) -> Bool { stance_of(ant) % 2 == 1 }

// Does what `Bench.watch` says, and returns the ant and its steps.
pub inline fn Zigzag.run(
  self,
  edit surface: Surface,
  start: Pose,
  limit: Int,
  see: fn(Sight) -> Bool,
) -> (Pose, Int) {
  (lefts, rights) = (@lefts, ~@lefts)
  var ant = Runner.new(self, surface, start), left = limit, goes_on = true
  if faces_along_row(start) {
    if left == 0 or ant.color == wall { return (start, 0) }
    (ant.ahead, ant.behind) = (surface.cells[ant.at + side], surface.cells[ant.at - side])
    goes_on = see(ant.sight(ant.east_or_west(rights)))
    ant.step(edit surface, side, 1, lefts)
    left -= 1
  }

  while goes_on and left > 0 and ant.color != wall {
    check_inland(ant.at)
    goes_on = see(ant.sight(ant.north_or_south(lefts)))
    ant.step(edit surface, 1, side, rights)
    if not goes_on or left == 1 or ant.color == wall {
      return (pose(ant.at, ant.east_or_west(rights)), limit - left + 1)
    }

    goes_on = see(ant.sight(ant.east_or_west(rights)))
    ant.step(edit surface, side, 1, lefts)
    left -= 2
  }

  (pose(ant.at, ant.north_or_south(lefts)), limit - left)
}

// The next step goes back (west or south) if `backs` has the bit for `color`, and finds the color
// `behind` there. Otherwise it finds the color `ahead`.
type Runner { at: Int, backs: u64, color: u8, ahead: u8, behind: u8 }

// This takes the next step to be along a row.
inline fn Runner.new(gait: Zigzag, surface: Surface, start: Pose) -> Runner {
  at = spot_of(start)
  check_inland(at)
  Runner {
    at,
    backs: if Heading.all[stance_of(start)] is :north | :west { gait.lefts } else { ~gait.lefts },
    color: surface.cells[at],
    ahead: surface.cells[at + 1],
    behind: surface.cells[at - 1],
  }
}

// These return the heading's number, which `backs` gives away.
inline fn Runner.north_or_south(self, lefts: u64) -> Int { Int((@backs ^ lefts) & 2) }
inline fn Runner.east_or_west(self, rights: u64) -> Int { Int((@backs ^ rights) & 2) + 1 }

inline fn Runner.sight(self, heading: Int) -> Sight { u32(4 * Int(@color) + heading) }

// Steps `along` or back. `backs` is for the step after, if this one doesn't go back.
inline fn Runner.step(edit self, edit surface: Surface, along: Int, across: Int, backs: u64) {
  ahead_ahead = surface.cells[@at + (along + across)]
  ahead_behind = surface.cells[@at + (along - across)]
  behind_ahead = surface.cells[@at + (across - along)]
  behind_behind = surface.cells[@at - (along + across)]
  surface.cells[@at] = surface.paints[@color]

  goes_back = (@backs >> Int(@color % 64)) & 1 != 0
  @color = if goes_back { @behind } else { @ahead }
  @at = if goes_back { @at - along } else { @at + along }
  @backs = if goes_back { ~backs } else { backs }
  @ahead = if goes_back { behind_ahead } else { ahead_ahead }
  @behind = if goes_back { behind_behind } else { ahead_behind }
}

// Two ants take this many steps in each pass of a loop. With fewer, the processor guesses badly at
// which reads have to wait for a write, and the loop is half as slow again.
pub const round = 4

// Two ants fill each other's waits, so they need only read one step ahead. Both have to be facing
// north or south. They stop when either is on a wall, or after `rounds`. Returns their poses, and
// the steps that each took.
pub simd fn run_two(
  first_gait: Zigzag,
  edit first_surface: Surface,
  first_start: Pose,
  second_gait: Zigzag,
  edit second_surface: Surface,
  second_start: Pose,
  rounds: Int,
) -> (Pose, Pose, Int) {
  (first_lefts, second_lefts) = (first_gait.lefts, second_gait.lefts)
  var first = Runner.new(first_gait, first_surface, first_start)
  var second = Runner.new(second_gait, second_surface, second_start)
  var left = rounds, extra = 0
  while left > 0 and first.color != wall and second.color != wall {
    check_inland(first.at)
    check_inland(second.at)
    first.short_step(edit first_surface, 1, ~first_lefts)
    second.short_step(edit second_surface, 1, ~second_lefts)
    if first.color == wall or second.color == wall {
      extra = 1
      break
    }

    first.short_step(edit first_surface, side, first_lefts)
    second.short_step(edit second_surface, side, second_lefts)
    if first.color == wall or second.color == wall {
      extra = 2
      break
    }

    first.short_step(edit first_surface, 1, ~first_lefts)
    second.short_step(edit second_surface, 1, ~second_lefts)
    if first.color == wall or second.color == wall {
      extra = 3
      break
    }

    first.short_step(edit first_surface, side, first_lefts)
    second.short_step(edit second_surface, side, second_lefts)
    left -= 1
  }

  (first_heading, second_heading) = if extra % 2 == 0 {
    (first.north_or_south(first_lefts), second.north_or_south(second_lefts))
  } else {
    (first.east_or_west(~first_lefts), second.east_or_west(~second_lefts))
  }

  (pose(first.at, first_heading), pose(second.at, second_heading), round * (rounds - left) + extra)
}

// Does what `step` does, but has no use for `ahead` and `behind`.
inline fn Runner.short_step(edit self, edit surface: Surface, along: Int, backs: u64) {
  (ahead, behind) = (surface.cells[@at + along], surface.cells[@at - along])
  surface.cells[@at] = surface.paints[@color]

  goes_back = (@backs >> Int(@color % 64)) & 1 != 0
  @backs = if goes_back { ~backs } else { backs }
  @color = if goes_back { behind } else { ahead }
  @at = if goes_back { @at - along } else { @at + along }
}
