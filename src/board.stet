// What single steps do on the bench, which is what each of its gaits is proved to do. None of this
// is built.
import ./ant { Heading }
import ./bench { Pose, side, spot_of, stance_of, wall }
import ./history { Area, Cell, Place, action_for, ant_at, color_at, moved, stays_within, turned }
import ./rule { Rule }

// The bench's cells, and the ant's spot and stance.
pub spec data Board { cells: [u8], at: Int, stance: Int }

pub spec fn board_of(cells: [u8], ant: Pose) -> Board {
  Board { cells, at: spot_of(ant), stance: stance_of(ant) }
}

pub spec fn cell_at(spot: Int) -> Cell { Cell { x: spot % side, y: spot / side } }

// Everything that's off the bench counts as wall.
pub spec fn color_on(cells: [u8], cell: Cell) -> u8 {
  if 0 <= cell.x < side { cells.get(cell.y * side + cell.x) else wall } else { wall }
}

// Whether the rule has an action for the ant's state, and for each color but the wall's.
pub spec fn Board.suits(self, rule: Rule) -> Bool {
  0 <= @stance < 4 * rule.states and every color in @cells { is_color_or_wall(rule, color) }
}

// What the ant paints, and its next stance.
pub spec data Step { paint: u8, stance: Int }

pub spec fn step_for(rule: Rule, stance: Int, color: u8) -> Step {
  opaque

  claim result.paint < rule.colors and 0 <= result.stance < 4 * rule.states

  action = action_for(rule, stance / 4, color)
  Step {
    paint: action.paint,
    stance: 4 * action.state + Int(turned(heading_of(stance), action.turn)),
  }
}

pub spec fn heading_of(stance: Int) -> Heading {
  match stance % 4 {
    0 => :north
    1 => :east
    2 => :south
    else => :west
  }
}

// How far along the bench's cells an ant goes, when it steps forward.
pub spec fn stride_of(stance: Int) -> Int {
  match heading_of(stance) {
    :north => side
    :east => 1
    :south => -side
    :west => -1
  }
}

// This is none if the ant stands on a wall.
pub spec fn Board.after_step(self, rule: Rule) -> Board? {
  color = try @cells.get(@at)
  if color == wall { return none }
  step = step_for(rule, @stance, color)
  Board {
    cells: @cells.with_item_at(@at, step.paint),
    at: @at + stride_of(step.stance),
    stance: step.stance,
  }
}

pub spec fn Board.after(self, rule: Rule, steps: Int) -> Board? {
  decreases max(steps, 0)
  claim if @suits(rule) and result is some(later) { later.suits(rule) }

  if steps < 0 { return none }
  if steps == 0 { return self }
  (try @after(rule, steps - 1)).after_step(rule)
}

// `anchor` is the cell of the grid that's at the bench's south-west corner.
pub spec fn ant_on(at: Int, stance: Int, anchor: Cell) -> Place {
  Place { at: moved(cell_at(at), anchor), heading: heading_of(stance), state: stance / 4 }
}

pub spec fn ant_in(pose: Pose, anchor: Cell) -> Place {
  ant_on(spot_of(pose), stance_of(pose), anchor)
}

// The area, with one more cell on each side.
pub spec fn widened(area: Area) -> Area {
  Area { low: moved(area.low, Cell { x: -1, y: -1 }), end: moved(area.end, Cell { x: 1, y: 1 }) }
}

// Whether the board has the true ant of this time, in an area that has a wall all round it, and in
// which each cell is true or is walled off.
pub spec fn Board.shows(self, rule: Rule, time: Int, anchor: Cell, area: Area) -> Bool {
  time >= 0
    and @cells.size == side * side
    and area.low.x >= 1
    and area.low.y >= 1
    and area.end.x < side
    and area.end.y < side
    and ant_on(@at, @stance, anchor) == ant_at(rule, time)
    and widened(area).has(cell_at(@at))
    and every cell: Cell {
      if widened(area).has(cell) and color_on(@cells, cell) != wall {
        area.has(cell) and color_on(@cells, cell) == color_at(rule, time, moved(cell, anchor))
      }
    }
}

pub spec fn Board.is_open(self, area: Area, cell: Cell) -> Bool {
  area.has(cell) and color_on(@cells, cell) != wall
}

// Steps on such a board are the true ant's steps, and touch only the cells that are open.
pub proof fn board_follows_history(
  rule: Rule,
  time: Int,
  anchor: Cell,
  area: Area,
  first: Board,
  steps: Int,
  last: Board,
) {
  require first.shows(rule, time, anchor, area), first.after(rule, steps) == last
  decreases max(steps, 0)
  claim last.shows(rule, time + steps, anchor, area)
  claim stays_within(rule, time, time + steps, area.moved(anchor))
  claim every cell: Cell {
    if first.is_open(area, cell) {
      last.is_open(area, cell)
    } else {
      color_on(last.cells, cell) == color_on(first.cells, cell)
    }
  }

  claim every cell: Cell {
    first.is_open(area, history.seen_from(anchor, cell))
      or color_at(rule, time + steps, cell) == color_at(rule, time, cell)
  }

  if steps > 0 and first.after(rule, steps - 1) is some(before) {
    board_follows_history(rule, time, anchor, area, first, steps - 1, before)
    step_follows_history(rule, time + steps - 1, anchor, area, before, last)
  }
}

proof fn step_follows_history(
  rule: Rule,
  time: Int,
  anchor: Cell,
  area: Area,
  first: Board,
  next: Board,
) {
  require first.shows(rule, time, anchor, area), first.after_step(rule) == next

  spec here = cell_at(first.at)
  claim first.is_open(area, here) and next.is_open(area, here)
  claim every cell: Cell {
    cell == here or color_on(next.cells, cell) == color_on(first.cells, cell)
  }

  claim every cell: Cell {
    cell == moved(here, anchor) or color_at(rule, time + 1, cell) == color_at(rule, time, cell)
  }

  claim next.shows(rule, time + 1, anchor, area)
}

pub spec fn is_color_or_wall(rule: Rule, color: u8) -> Bool { color < rule.colors or color == wall }

// The same fact, by cells and by spots.
pub proof fn suits_by_cells(rule: Rule, board: Board) {
  require 0 <= board.stance < 4 * rule.states
  claim board.suits(rule)
    == every cell: Cell { is_color_or_wall(rule, color_on(board.cells, cell)) }

  prove every at, color in board.cells { color == color_on(board.cells, cell_at(at)) }
}
