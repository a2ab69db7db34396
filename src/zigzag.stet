// The fast way to step an ant that has one state, and only ever turns left or right.
//
// Such an ant steps along a row and along a column by turns, so each step is a choice of two cells.
// A step mostly waits for its cell to be read, and here it needn't: the four cells that the ant can
// be on two steps from now are read in advance, and each choice halves them.
import ./ant { Heading }
import ./bench { Pose, Surface, check_inland, pose, side, spot_of, stance_of, wall }
import ./board { Board, board_of, step_for }
import ./rule { Rule, Turn }
import ./trace { Sight }

// `lefts` has a bit for each color that the ant turns left on.
pub type Zigzag { lefts: u64, pub readonly rule: ProofOnly<Rule> }
  claim @rule.states == 1 and @rule.colors <= 64
  claim every color, action in @rule.actions {
    action.turn == if has_bit(@lefts, color) { Turn.left } else { Turn.right }
  }

pub spec fn Zigzag.can_paint(self, paints: [u8; 256]) -> Bool {
  every color, action in @rule.actions { paints[color] == action.paint }
}

pub fn Zigzag.of(rule: Rule) -> Zigzag? {
  claim if result is some(gait) { gait.rule == rule }

  if rule.states > 1 or rule.colors > 64 { return none }
  if rule.actions.any(action => action.turn is :straight | :back) { return none }
  Zigzag {
    lefts: bench.bits_where(rule.actions, action => action.turn is :left),
    rule: proof_only(rule),
  }
}

pub inline fn faces_along_row(ant: Pose) -> Bool { stance_of(ant) % 2 == 1 }

// Does what `Bench.watch` says, and returns the ant and its steps.
pub inline fn Zigzag.run(
  self,
  edit surface: Surface,
  start: Pose,
  limit: Int,
  see: fn(Sight) -> Bool,
) -> (Pose, Int) {
  spec first = board_of(old surface.cells, start)
  proved require first.suits(@rule), @can_paint(surface.paints)
  claim first.after(@rule, result.1) == board_of(surface.cells, result.0)
  claim surface.paints == old surface.paints and surface.rows == old surface.rows

  (lefts, rights) = (@lefts, ~@lefts)
  var ant = Runner.new(self, surface, start), left = limit, goes_on = true
  if faces_along_row(start) {
    if left == 0 or ant.color == wall { return (start, 0) }
    (ant.ahead, ant.behind) = (surface.cells[ant.at + side], surface.cells[ant.at - side])
    goes_on = see(ant.sight(ant.east_or_west(rights)))
    ant.step(edit surface, side, 1, lefts)
    left -= 1
  }

  while goes_on and left > 0 and ant.color != wall {
    invariant ant.gait == self and surface.paints == old surface.paints
    invariant ant.is_ready(surface.cells) and ant.has_read_ahead(surface.cells, 1)
    invariant first.after(@rule, limit - left) == ant.board(surface.cells, 1)

    check_inland(ant.at)
    goes_on = see(ant.sight(ant.north_or_south(lefts)))
    ant.step(edit surface, 1, side, rights)
    if not goes_on or left == 1 or ant.color == wall {
      return (pose(ant.at, ant.east_or_west(rights)), limit - left + 1)
    }

    goes_on = see(ant.sight(ant.east_or_west(rights)))
    ant.step(edit surface, side, 1, lefts)
    left -= 2
  }

  (pose(ant.at, ant.north_or_south(lefts)), limit - left)
}

// The next step goes back (west or south) if `backs` has the bit for `color`, and finds the color
// `behind` there. Otherwise it finds the color `ahead`.
type Runner { at: Int, backs: u64, color: u8, ahead: u8, behind: u8, gait: ProofOnly<Zigzag> }

// `along` is 1 if the next step is along a row, and otherwise `side`.
spec fn Runner.board(self, cells: [u8], along: Int) -> Board {
  heading = if along == 1 {
    if @backs == @gait.lefts { 0 } else { 2 }
  } else {
    if @backs == @gait.lefts { 3 } else { 1 }
  }

  Board { cells, at: @at, stance: heading }
}

spec fn Runner.is_ready(self, cells: [u8]) -> Bool {
  (@backs == @gait.lefts or @backs == ~@gait.lefts) and cells.get(@at) == @color
}

spec fn Runner.has_read_ahead(self, cells: [u8], along: Int) -> Bool {
  cells.get(@at + along) == @ahead and cells.get(@at - along) == @behind
}

spec fn Runner.can_step(self, surface: Surface, along: Int, backs: u64) -> Bool {
  (along == 1 and backs == ~@gait.lefts or along == side and backs == @gait.lefts)
    and @is_ready(surface.cells)
    and @color < @gait.rule.colors
    and @gait.can_paint(surface.paints)
}

// This takes the next step to be along a row.
inline fn Runner.new(gait: Zigzag, surface: Surface, start: Pose) -> Runner {
  at = spot_of(start)
  check_inland(at)
  Runner {
    at,
    backs: if Heading.all[stance_of(start)] is :north | :west { gait.lefts } else { ~gait.lefts },
    color: surface.cells[at],
    ahead: surface.cells[at + 1],
    behind: surface.cells[at - 1],
    gait: proof_only(gait),
  }
}

// These return the heading's number, which `backs` gives away.
inline fn Runner.north_or_south(self, lefts: u64) -> Int { Int((@backs ^ lefts) & 2) }
inline fn Runner.east_or_west(self, rights: u64) -> Int { Int((@backs ^ rights) & 2) + 1 }

inline fn Runner.sight(self, heading: Int) -> Sight { u32(4 * Int(@color) + heading) }

// Steps `along` or back. `backs` is for the step after, if this one doesn't go back.
inline fn Runner.step(edit self, edit surface: Surface, along: Int, across: Int, backs: u64) {
  proved require @can_step(surface, along, backs), across == side + 1 - along
  proved require @has_read_ahead(surface.cells, along)
  claim @gait == old @gait and @is_ready(surface.cells)
  claim (old self).board(old surface.cells, along).after_step(@gait.rule)
    == @board(surface.cells, side + 1 - along)
  claim surface.paints == old surface.paints and surface.rows == old surface.rows
  claim @has_read_ahead(surface.cells, across)

  proof turns_by_its_bit(@gait, @board(surface.cells, along).stance, @color)
  ahead_ahead = surface.cells[@at + (along + across)]
  ahead_behind = surface.cells[@at + (along - across)]
  behind_ahead = surface.cells[@at + (across - along)]
  behind_behind = surface.cells[@at - (along + across)]
  surface.cells[@at] = surface.paints[@color]

  goes_back = (@backs >> Int(@color % 64)) & 1 != 0
  @color = if goes_back { @behind } else { @ahead }
  @at = if goes_back { @at - along } else { @at + along }
  @backs = if goes_back { ~backs } else { backs }
  @ahead = if goes_back { behind_ahead } else { ahead_ahead }
  @behind = if goes_back { behind_behind } else { ahead_behind }
}

// Two ants take this many steps in each pass of a loop. With fewer, the processor guesses badly at
// which reads have to wait for a write, and the loop is half as slow again.
pub const round = 4

// Two ants fill each other's waits, so they need only read one step ahead. Both have to be facing
// north or south. They stop when either is on a wall, or after `rounds`. Returns their poses, and
// the steps that each took.
pub simd fn run_two(
  first_gait: Zigzag,
  edit first_surface: Surface,
  first_start: Pose,
  second_gait: Zigzag,
  edit second_surface: Surface,
  second_start: Pose,
  rounds: Int,
) -> (Pose, Pose, Int) {
  spec first_board = board_of(old first_surface.cells, first_start)
  spec second_board = board_of(old second_surface.cells, second_start)
  proved require first_board.suits(first_gait.rule), first_gait.can_paint(first_surface.paints)
  proved require second_board.suits(second_gait.rule), second_gait.can_paint(second_surface.paints)
  proved require not faces_along_row(first_start), not faces_along_row(second_start)
  claim first_board.after(first_gait.rule, result.2) == board_of(first_surface.cells, result.0)
  claim second_board.after(second_gait.rule, result.2) == board_of(second_surface.cells, result.1)
  claim first_surface.paints == old first_surface.paints
    and first_surface.rows == old first_surface.rows
  claim second_surface.paints == old second_surface.paints
    and second_surface.rows == old second_surface.rows

  (first_lefts, second_lefts) = (first_gait.lefts, second_gait.lefts)
  var first = Runner.new(first_gait, first_surface, first_start)
  var second = Runner.new(second_gait, second_surface, second_start)
  var left = rounds, extra = 0
  while left > 0 and first.color != wall and second.color != wall {
    spec steps = round * (rounds - left)

    invariant extra == 0 and first.gait == first_gait and second.gait == second_gait
    invariant first_board.after(first_gait.rule, steps) == first.board(first_surface.cells, 1)
    invariant second_board.after(second_gait.rule, steps) == second.board(second_surface.cells, 1)

    check_inland(first.at)
    check_inland(second.at)
    first.short_step(edit first_surface, 1, ~first_lefts)
    second.short_step(edit second_surface, 1, ~second_lefts)
    if first.color == wall or second.color == wall {
      extra = 1
      break
    }

    first.short_step(edit first_surface, side, first_lefts)
    second.short_step(edit second_surface, side, second_lefts)
    if first.color == wall or second.color == wall {
      extra = 2
      break
    }

    first.short_step(edit first_surface, 1, ~first_lefts)
    second.short_step(edit second_surface, 1, ~second_lefts)
    if first.color == wall or second.color == wall {
      extra = 3
      break
    }

    first.short_step(edit first_surface, side, first_lefts)
    second.short_step(edit second_surface, side, second_lefts)
    left -= 1
  }

  spec along = if extra % 2 == 0 { 1 } else { side }
  spec steps = round * (rounds - left) + extra
  prove first_board.after(first_gait.rule, steps) == first.board(first_surface.cells, along)
  prove second_board.after(second_gait.rule, steps) == second.board(second_surface.cells, along)
  proof {
    backs_give_the_heading(first)
    backs_give_the_heading(second)
  }

  (first_heading, second_heading) = if extra % 2 == 0 {
    (first.north_or_south(first_lefts), second.north_or_south(second_lefts))
  } else {
    (first.east_or_west(~first_lefts), second.east_or_west(~second_lefts))
  }

  (pose(first.at, first_heading), pose(second.at, second_heading), round * (rounds - left) + extra)
}

// Does what `step` does, but has no use for `ahead` and `behind`.
inline fn Runner.short_step(edit self, edit surface: Surface, along: Int, backs: u64) {
  proved require @can_step(surface, along, backs)
  claim @gait == old @gait and @is_ready(surface.cells)
  claim (old self).board(old surface.cells, along).after_step(@gait.rule)
    == @board(surface.cells, side + 1 - along)
  claim surface.paints == old surface.paints and surface.rows == old surface.rows

  proof turns_by_its_bit(@gait, @board(surface.cells, along).stance, @color)
  (ahead, behind) = (surface.cells[@at + along], surface.cells[@at - along])
  surface.cells[@at] = surface.paints[@color]

  goes_back = (@backs >> Int(@color % 64)) & 1 != 0
  @backs = if goes_back { ~backs } else { backs }
  @color = if goes_back { behind } else { ahead }
  @at = if goes_back { @at - along } else { @at + along }
}

proof fn turns_by_its_bit(gait: Zigzag, heading: Int, color: u8) {
  require 0 <= heading < 4, color < gait.rule.colors

  spec step = step_for(gait.rule, heading, color)
  spec is_left = has_bit(gait.lefts, color)
  claim step.paint == gait.rule.actions[color].paint
  claim step.stance == (heading + if is_left { 3 } else { 1 }) % 4
  claim ((gait.lefts >> Int(color % 64)) & 1 != 0) == is_left
  claim ((~gait.lefts >> Int(color % 64)) & 1 != 0) == not is_left
}

proof fn backs_give_the_heading(ant: Runner) {
  require ant.backs == ant.gait.lefts or ant.backs == ~ant.gait.lefts
  claim ant.north_or_south(ant.gait.lefts) == ant.board([], 1).stance
  claim ant.east_or_west(~ant.gait.lefts) == ant.board([], side).stance
}
