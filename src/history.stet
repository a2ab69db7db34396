// What an ant does from a blank grid, one step at a time. Every claim about jumps, leaps and
// highways is measured against this, so it calls none of the code. None of it is built.
import ./ant { Ant, Bounds, Heading, Point }
import ./rule { Action, Rule, Turn }

// A number of any size, where `every n: Int` would stop at 64 bits.
pub spec data Whole { value: Int }

// Unlike a Point, a Cell can be any distance away.
pub spec data Cell { x: Int, y: Int }
pub spec data Place { at: Cell, heading: Heading, state: Int }

// The ant after `time` steps.
pub spec fn ant_at(rule: Rule, time: Int) -> Place {
  opaque

  decreases max(time, 0)
  claim 0 <= result.state < rule.states

  if time <= 0 {
    return Place { at: Cell { x: 0, y: 0 }, heading: :north, state: 0 }
  }

  before = ant_at(rule, time - 1)
  stepped(before, action_for(rule, before.state, color_at(rule, time - 1, before.at)))
}

// A cell's color after `time` steps.
pub spec fn color_at(rule: Rule, time: Int, cell: Cell) -> u8 {
  opaque

  decreases max(time, 0)
  claim result < rule.colors

  if time <= 0 { return 0 }
  before = ant_at(rule, time - 1)
  color = color_at(rule, time - 1, cell)
  if before.at == cell { action_for(rule, before.state, color).paint } else { color }
}

pub spec fn action_for(rule: Rule, state: Int, color: u8) -> Action {
  opaque

  claim result.paint < rule.colors and result.state < rule.states

  rule.actions.get(state * rule.colors + color) else Action { paint: 0, turn: :straight, state: 0 }
}

pub spec fn stepped(before: Place, action: Action) -> Place {
  heading = turned(before.heading, action.turn)
  Place { at: moved(before.at, step_to(heading)), heading, state: action.state }
}

pub spec fn turned(heading: Heading, turn: Turn) -> Heading {
  match turn {
    :straight => heading
    :right => to_the_right(heading)
    :back => to_the_right(to_the_right(heading))
    :left => to_the_right(to_the_right(to_the_right(heading)))
  }
}

spec fn to_the_right(heading: Heading) -> Heading {
  match heading {
    :north => :east
    :east => :south
    :south => :west
    :west => :north
  }
}

pub spec fn step_to(heading: Heading) -> Cell {
  match heading {
    :north => Cell { x: 0, y: 1 }
    :east => Cell { x: 1, y: 0 }
    :south => Cell { x: 0, y: -1 }
    :west => Cell { x: -1, y: 0 }
  }
}

// Whether, at every step from `since` on, the ant will be `drift` further on `period` steps later,
// with the same heading and state, and on the same color.
pub spec fn repeats_for_ever(rule: Rule, since: Int, period: Int, drift: Point) -> Bool {
  period > 0 and every time: Whole {
    if time.value >= since { comes_round(rule, time.value, period, cell_of(drift)) }
  }
}

pub spec fn comes_round(rule: Rule, time: Int, period: Int, drift: Cell) -> Bool {
  now = ant_at(rule, time)
  later = ant_at(rule, time + period)
  later == carried(now, drift)
    and color_at(rule, time + period, later.at) == color_at(rule, time, now.at)
}

// Whether `steps` is the smallest count such that every step after that many is like the one a
// period later.
pub spec fn begins_at(rule: Rule, period: Int, steps: Int) -> Bool {
  steps >= 0
    and (steps == 0 or not looks_the_same(rule, steps - 1, steps - 1 + period))
    and every time: Whole {
      if time.value >= steps { looks_the_same(rule, time.value, time.value + period) }
    }
}

// Whether the ant has the same state and heading at both times, and reads the same color.
pub spec fn looks_the_same(rule: Rule, time: Int, other_time: Int) -> Bool {
  (one, other) = (ant_at(rule, time), ant_at(rule, other_time))
  one.state == other.state
    and one.heading == other.heading
    and color_at(rule, time, one.at) == color_at(rule, other_time, other.at)
}

pub spec fn cell_of(point: Point) -> Cell { Cell { x: point.x, y: point.y } }

pub spec fn place_of(ant: Ant) -> Place {
  Place { at: cell_of(ant.at), heading: ant.heading, state: ant.state }
}

pub spec fn moved(cell: Cell, by_offset: Cell) -> Cell {
  Cell { x: cell.x + by_offset.x, y: cell.y + by_offset.y }
}

// Where the cell is, measured from the corner.
pub spec fn seen_from(corner: Cell, cell: Cell) -> Cell {
  Cell { x: cell.x - corner.x, y: cell.y - corner.y }
}

pub spec fn carried(ant: Place, by_offset: Cell) -> Place {
  Place { ..ant, at: moved(ant.at, by_offset) }
}

pub spec fn is_within(cell: Cell, bounds: Bounds) -> Bool {
  bounds.low.x <= cell.x <= bounds.high.x and bounds.low.y <= cell.y <= bounds.high.y
}

// The cells from the south-west one at `low`, up to but not including the column and row of `end`.
pub spec data Area { low: Cell, end: Cell }

pub spec fn Area.has(self, cell: Cell) -> Bool {
  @low.x <= cell.x < @end.x and @low.y <= cell.y < @end.y
}

pub spec fn Area.holds(self, inner: Area) -> Bool {
  @low.x <= inner.low.x
    and @low.y <= inner.low.y
    and inner.end.x <= @end.x
    and inner.end.y <= @end.y
}

pub spec fn Area.moved(self, by_offset: Cell) -> Area {
  Area { low: moved(@low, by_offset), end: moved(@end, by_offset) }
}

// Whether every cell that the ant reads, from one time to the other, is in the area.
pub spec fn stays_within(rule: Rule, since: Int, until: Int, area: Area) -> Bool {
  0 <= since <= until and every time in since..until { area.has(ant_at(rule, time).at) }
}

pub proof fn rest_is_unchanged(rule: Rule, since: Int, until: Int, area: Area) {
  require stays_within(rule, since, until, area)
  decreases until - since
  claim every cell: Cell {
    area.has(cell) or color_at(rule, until, cell) == color_at(rule, since, cell)
  }

  if since < until { rest_is_unchanged(rule, since, until - 1, area) }
}

// A time, and the cell that a part of the grid is measured from.
pub spec data View { time: Int, corner: Cell }

pub spec fn View.later(self, steps: Int) -> View { View { ..self, time: @time + steps } }

pub spec fn View.ant(self, rule: Rule) -> Place {
  ant = ant_at(rule, @time)
  Place { ..ant, at: seen_from(@corner, ant.at) }
}

pub spec fn View.color(self, rule: Rule, offset: Cell) -> u8 {
  color_at(rule, @time, moved(offset, @corner))
}

pub spec fn are_alike(rule: Rule, area: Area, one: View, other: View) -> Bool {
  one.time >= 0 and other.time >= 0 and one.ant(rule) == other.ant(rule) and every offset: Cell {
    if area.has(offset) { one.color(rule, offset) == other.color(rule, offset) }
  }
}

// An ant that meets the same ground again does the same there.
pub proof fn walk_is_repeated(rule: Rule, area: Area, one: View, other: View, steps: Int) {
  require are_alike(rule, area, one, other)
  require stays_within(rule, one.time, one.time + steps, area.moved(one.corner))
  decreases max(steps, 0)
  claim are_alike(rule, area, one.later(steps), other.later(steps))
  claim stays_within(rule, other.time, other.time + steps, area.moved(other.corner))

  if steps > 0 {
    walk_is_repeated(rule, area, one, other, steps - 1)
    step_is_repeated(rule, area, one.later(steps - 1), other.later(steps - 1))
  }
}

proof fn step_is_repeated(rule: Rule, area: Area, one: View, other: View) {
  spec here = one.ant(rule).at

  require are_alike(rule, area, one, other), area.has(here)

  claim are_alike(rule, area, one.later(1), other.later(1))
}
