// What single steps do on the bench, which is what each of its gaits is proved to do. None of this
// is built.
import ./ant { Heading }
import ./bench { Pose, side, spot_of, stance_of, wall }
import ./history { Cell, action_for, turned }
import ./rule { Rule }

// The bench's cells, and the ant's spot and stance.
pub spec data Board { cells: [u8], at: Int, stance: Int }

pub spec fn board_of(cells: [u8], ant: Pose) -> Board {
  Board { cells, at: spot_of(ant), stance: stance_of(ant) }
}

pub spec fn cell_at(spot: Int) -> Cell { Cell { x: spot % side, y: spot / side } }

// Everything that's off the bench counts as wall.
pub spec fn color_on(cells: [u8], cell: Cell) -> u8 {
  if 0 <= cell.x < side { cells.get(cell.y * side + cell.x) else wall } else { wall }
}

// Whether the rule has an action for the ant's state, and for each color but the wall's.
pub spec fn Board.suits(self, rule: Rule) -> Bool {
  0 <= @stance < 4 * rule.states and every color in @cells { color < rule.colors or color == wall }
}

// What the ant paints, and its next stance.
pub spec data Step { paint: u8, stance: Int }

pub spec fn step_for(rule: Rule, stance: Int, color: u8) -> Step {
  opaque

  claim result.paint < rule.colors and 0 <= result.stance < 4 * rule.states

  action = action_for(rule, stance / 4, color)
  Step {
    paint: action.paint,
    stance: 4 * action.state + Int(turned(heading_of(stance), action.turn)),
  }
}

pub spec fn heading_of(stance: Int) -> Heading {
  match stance % 4 {
    0 => :north
    1 => :east
    2 => :south
    else => :west
  }
}

// How far along the bench's cells an ant goes, when it steps forward.
pub spec fn stride_of(stance: Int) -> Int {
  match heading_of(stance) {
    :north => side
    :east => 1
    :south => -side
    :west => -1
  }
}

// This is none if the ant stands on a wall.
pub spec fn Board.after_step(self, rule: Rule) -> Board? {
  color = try @cells.get(@at)
  if color == wall { return none }
  step = step_for(rule, @stance, color)
  Board {
    cells: @cells.with_item_at(@at, step.paint),
    at: @at + stride_of(step.stance),
    stance: step.stance,
  }
}

pub spec fn Board.after(self, rule: Rule, steps: Int) -> Board? {
  decreases max(steps, 0)
  claim if @suits(rule) and result is some(later) { later.suits(rule) }

  if steps < 0 { return none }
  if steps == 0 { return self }
  (try @after(rule, steps - 1)).after_step(rule)
}
