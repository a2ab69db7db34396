// What an ant will do from now on, one step at a time and for ever, and why one lap with clear
// ground ahead settles that. This is all proof, and none of it is built.
import ./ant { Ant, Point }
import ./grid { Grid, paint_is_within_extent }
import ./history { Cell, Place, Whole, action_for, cell_of, is_within, moved, place_of, stepped }
import ./rule { Rule }

pub spec data Scene { rule: Rule, grid: Grid, start: Ant }

// The ant after `time` steps.
pub spec fn ant_at(scene: Scene, time: Int) -> Place {
  decreases max(time, 0)

  if time <= 0 { return place_of(scene.start) }
  before = ant_at(scene, time - 1)
  stepped(before, action_for(scene.rule, before.state, color_at(scene, time - 1, before.at)))
}

// A cell's color after `time` steps.
pub spec fn color_at(scene: Scene, time: Int, cell: Cell) -> u8 {
  decreases max(time, 0)

  if time <= 0 { return ground(scene.grid, cell) }
  before = ant_at(scene, time - 1)
  color = color_at(scene, time - 1, cell)
  if before.at == cell { action_for(scene.rule, before.state, color).paint } else { color }
}

pub spec fn ground(grid: Grid, cell: Cell) -> u8 {
  opaque

  claim result == grid.color_of(cell)
  claim is_within(cell, grid.extent) or result == 0 by { paint_is_within_extent(grid, cell) }

  grid.color_of(cell)
}

// Whether, `period` steps after `time`, the ant is `drift` further on, with the same heading and
// state, and on the same color.
pub spec fn comes_round(scene: Scene, period: Int, drift: Cell, time: Int) -> Bool {
  now = ant_at(scene, time)
  later = ant_at(scene, time + period)
  later == Place { ..now, at: moved(now.at, drift) }
    and color_at(scene, time + period, later.at) == color_at(scene, time, now.at)
}

// Whether the ant reads the cell in its first `time` steps.
pub spec fn is_visited(scene: Scene, time: Int, cell: Cell) -> Bool {
  time > 0 and (ant_at(scene, time - 1).at == cell or is_visited(scene, time - 1, cell))
}

// Whether the first lap leaves the next `count` cells of the line from this one each with the color
// that the cell before had. The line ends if it meets the lap.
pub spec fn is_clear_for(scene: Scene, period: Int, drift: Cell, cell: Cell, count: Int) -> Bool {
  if count <= 0 { return true }
  next = moved(cell, drift)
  color_at(scene, period, next) == ground(scene.grid, cell)
    and (is_visited(scene, period, next) or is_clear_for(scene, period, drift, next, count - 1))
}

pub spec fn is_clear(scene: Scene, period: Int, drift: Cell, cell: Cell) -> Bool {
  every count: Whole { is_clear_for(scene, period, drift, cell, count.value) }
}

// All that has to be verified: the first lap comes round, and the line from each of its cells is
// clear.
pub spec fn is_good_lap(scene: Scene, period: Int, drift: Cell) -> Bool {
  first = place_of(scene.start)
  period > 0
    and ant_at(scene, period) == Place { ..first, at: moved(first.at, drift) }
    and every cell: Cell {
      if is_visited(scene, period, cell) { is_clear(scene, period, drift, cell) }
    }
}

pub proof fn good_lap_repeats(scene: Scene, period: Int, drift: Cell, time: Int) {
  require is_good_lap(scene, period, drift), time >= 0
  claim comes_round(scene, period, drift, time)

  clear_cells_repeat(scene, period, drift, time, ant_at(scene, time).at)
}

// The ant only ever stands on clear cells, and a lap later each of those is the same, moved along.
proof fn clear_cells_repeat(scene: Scene, period: Int, drift: Cell, time: Int, cell: Cell) {
  require is_good_lap(scene, period, drift), time >= 0
  decreases time
  claim ant_at(scene, time + period)
    == Place { ..ant_at(scene, time), at: moved(ant_at(scene, time).at, drift) }
  claim is_clear(scene, period, drift, ant_at(scene, time).at)
  claim if is_clear(scene, period, drift, cell) {
    color_at(scene, time + period, moved(cell, drift)) == color_at(scene, time, cell)
  }

  if time == 0 {
    prove if is_clear(scene, period, drift, cell) { is_clear_for(scene, period, drift, cell, 1) }
  } else {
    clear_cells_repeat(scene, period, drift, time - 1, cell)
    clear_cells_repeat(scene, period, drift, time - 1, ant_at(scene, time - 1).at)
  }

  if time < period {
    path_is_visited(scene, time, period)
  } else {
    clear_cells_repeat(scene, period, drift, time - period, cell)
    next_is_clear(scene, period, drift, ant_at(scene, time - period).at)
  }
}

proof fn next_is_clear(scene: Scene, period: Int, drift: Cell, cell: Cell) {
  require is_good_lap(scene, period, drift), is_clear(scene, period, drift, cell)
  claim is_clear(scene, period, drift, moved(cell, drift))

  clear_to_next(scene, period, drift, cell)
}

proof fn path_is_visited(scene: Scene, time: Int, until: Int) {
  require 0 <= time < until
  claim is_visited(scene, until, ant_at(scene, time).at)

  if time < until - 1 { path_is_visited(scene, time, until - 1) }
}

pub spec fn goes_on_for_ever(scene: Scene, period: Int, drift: Cell) -> Bool {
  period > 0 and every time: Whole {
    if time.value >= 0 { comes_round(scene, period, drift, time.value) }
  }
}

// The other way round: the check is never too strict.
pub proof fn repeat_has_good_lap(scene: Scene, period: Int, drift: Cell) {
  require goes_on_for_ever(scene, period, drift)
  claim is_good_lap(scene, period, drift)

  prove every cell: Cell {
    if is_visited(scene, period, cell) { is_clear(scene, period, drift, cell) }
  } by {
    if is_visited(scene, period, cell) {
      prove every count: Whole { is_clear_for(scene, period, drift, cell, count.value) } by {
        visited_is_clear(scene, period, drift, period, cell, count.value)
      }
    }
  }
}

proof fn visited_is_clear(
  scene: Scene,
  period: Int,
  drift: Cell,
  time: Int,
  cell: Cell,
  count: Int,
) {
  require goes_on_for_ever(scene, period, drift), is_visited(scene, time, cell)
  decreases max(count, 0)
  claim is_clear_for(scene, period, drift, cell, count)

  if count > 0 {
    next_is_visited(scene, period, drift, time, cell)
    visited_is_clear(scene, period, drift, time + period, moved(cell, drift), count - 1)
  }
}

// A lap after the ant first reads a cell, it reads the next of the line, just as the first lap left
// it.
proof fn next_is_visited(scene: Scene, period: Int, drift: Cell, time: Int, cell: Cell) {
  require goes_on_for_ever(scene, period, drift), is_visited(scene, time, cell)
  decreases max(time, 0)
  claim is_visited(scene, time + period, moved(cell, drift))
  claim color_at(scene, period, moved(cell, drift)) == ground(scene.grid, cell)

  if is_visited(scene, time - 1, cell) {
    next_is_visited(scene, period, drift, time - 1, cell)
  } else {
    unvisited_is_unchanged(scene, time - 1, cell)
    next_is_unchanged(scene, period, drift, time - 1, cell)
  }
}

proof fn next_is_unchanged(scene: Scene, period: Int, drift: Cell, time: Int, cell: Cell) {
  require goes_on_for_ever(scene, period, drift), time >= 0, not is_visited(scene, time, cell)
  decreases time
  claim color_at(scene, time + period, moved(cell, drift))
    == color_at(scene, period, moved(cell, drift))

  if time > 0 { next_is_unchanged(scene, period, drift, time - 1, cell) }
}

pub proof fn unvisited_is_unchanged(scene: Scene, time: Int, cell: Cell) {
  require not is_visited(scene, time, cell)
  claim color_at(scene, time, cell) == ground(scene.grid, cell)

  if time > 0 { unvisited_is_unchanged(scene, time - 1, cell) }
}

pub proof fn clear_from_next(scene: Scene, period: Int, drift: Cell, cell: Cell) {
  require color_at(scene, period, moved(cell, drift)) == ground(scene.grid, cell)
  claim if is_visited(scene, period, moved(cell, drift))
      or is_clear(scene, period, drift, moved(cell, drift)) {
    is_clear(scene, period, drift, cell)
  }
}

pub proof fn clear_to_next(scene: Scene, period: Int, drift: Cell, cell: Cell) {
  claim if is_clear(scene, period, drift, cell) {
    color_at(scene, period, moved(cell, drift)) == ground(scene.grid, cell)
      and (is_visited(scene, period, moved(cell, drift))
        or is_clear(scene, period, drift, moved(cell, drift)))
  }

  if not is_clear(scene, period, drift, cell) { return }
  one = Whole { value: 1 }
  prove is_clear_for(scene, period, drift, cell, one.value)
  if not is_visited(scene, period, moved(cell, drift)) {
    prove every count: Whole {
      is_clear_for(scene, period, drift, moved(cell, drift), count.value)
    } by {
      longer = Whole { value: count.value + 1 }
      prove is_clear_for(scene, period, drift, cell, longer.value)
    }
  }
}

// Whether the scene is the one that the ant gets to from a blank grid, in `age` steps.
pub spec fn is_reached(scene: Scene, age: Int) -> Bool {
  age >= 0 and place_of(scene.start) == history.ant_at(scene.rule, age) and every cell: Cell {
    ground(scene.grid, cell) == history.color_at(scene.rule, age, cell)
  }
}

// What repeats from such a scene is the ant that began on a blank grid.
pub proof fn repeat_is_in_history(scene: Scene, age: Int, period: Int, drift: Point) {
  require is_reached(scene, age), period > 0
  require every time: Whole {
    if time.value >= 0 { comes_round(scene, period, cell_of(drift), time.value) }
  }

  claim history.repeats_for_ever(scene.rule, age, period, drift)

  prove every time: Whole {
    if time.value >= age {
      history.comes_round(scene.rule, time.value, period, cell_of(drift))
    }
  } by {
    now = Whole { value: time.value - age }
    prove comes_round(scene, period, cell_of(drift), now.value)
    future_is_history(scene, age, now.value, ant_at(scene, now.value).at)
    future_is_history(scene, age, now.value + period, ant_at(scene, now.value + period).at)
  }
}

pub proof fn history_is_in_future(scene: Scene, age: Int, period: Int, drift: Point) {
  require is_reached(scene, age), history.repeats_for_ever(scene.rule, age, period, drift)
  claim goes_on_for_ever(scene, period, cell_of(drift))

  prove every time: Whole {
    if time.value >= 0 { comes_round(scene, period, cell_of(drift), time.value) }
  } by {
    future_is_history(scene, age, time.value, ant_at(scene, time.value).at)
    future_is_history(scene, age, time.value + period, ant_at(scene, time.value + period).at)
  }
}

proof fn future_is_history(scene: Scene, age: Int, time: Int, cell: Cell) {
  require is_reached(scene, age), time >= 0
  decreases time
  claim ant_at(scene, time) == history.ant_at(scene.rule, age + time)
  claim color_at(scene, time, cell) == history.color_at(scene.rule, age + time, cell)

  if time > 0 {
    future_is_history(scene, age, time - 1, cell)
    future_is_history(scene, age, time - 1, ant_at(scene, time - 1).at)
  }
}
