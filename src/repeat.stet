// Verifies that an ant repeats itself for ever, on a highway or in a loop.
//
// The ant walks one lap, in thought, and has to end it with the heading and the state that it began
// with. The next lap is then the same one moved along by the drift, if each cell that it reads has
// the color that the matching cell had. So from each cell of the lap, we follow a line in steps of
// the drift, and check the colors until the line meets the lap again or is past all paint.
//
// This uses single steps, and nothing of the bench, the memo or the search that guessed the period.
// future.stet has the proof that it's enough.
import ./ant { Ant, Bounds, Point }
import ./future { Scene, ant_at, color_at, comes_round, ground, is_clear, is_clear_for, is_visited }
import ./grid { Grid, OutOfMemory }
import ./history { Cell, Whole, cell_of, is_within, moved, place_of }
import ./rule { Rule }

// A cell's share of the lap's map, even while that's being regrown.
const cell_bytes = 100

// Only `verify` makes one.
pub type Repeat { pub readonly period: Int, pub readonly drift: Point }

// Whether the ant that began on a blank grid repeats like this for ever, from this step on.
pub spec fn Repeat.is_true_of(self, rule: Rule, steps: Int) -> Bool {
  history.repeats_for_ever(rule, steps, @period, @drift)
}

// `painted` has each cell that the lap visits, with the color that it leaves there. `bounds` holds
// those, and all of the grid's paint.
type Lap { ant: Ant, painted: Map<Point, u8>, bounds: Bounds }

// Returns none unless the ant, from now on, does the same every `period` steps.
pub fn verify(rule: Rule, grid: Grid, start: Ant, period: Int, max_bytes: Int) -> Repeat? {
  require period > 0
  claim if succeeds and result is some(found) {
    found.period == period and every time: Whole {
      if time.value >= 0 {
        comes_round(Scene { rule, grid, start }, period, cell_of(found.drift), time.value)
      }
    }
  }

  // No lap is refused that has clear ground ahead, and so no repeat is missed.
  claim if succeeds and result is none {
    every drift: Cell {
      not future.is_good_lap(Scene { rule, grid, start }, period, drift)
    }
  }

  spec scene = Scene { rule, grid, start }
  lap = walk_lap(rule, grid, start, period, max_bytes / cell_bytes)
  if lap.ant.heading != start.heading or lap.ant.state != start.state { return none }

  drift = lap.ant.at.minus(start.at)
  for cell, _ in lap.painted {
    if not lap.is_clear_ahead(grid, cell, drift, proof_only(scene), proof_only(period)) {
      return none
    }
  }

  prove every cell: Cell {
    if is_visited(scene, period, cell) { is_clear(scene, period, cell_of(drift), cell) }
  } by {
    prove lap.painted.has(Point { x: cell.x, y: cell.y })
  }

  prove every time: Whole {
    if time.value >= 0 { comes_round(scene, period, cell_of(drift), time.value) }
  } by {
    future.good_lap_repeats(scene, period, cell_of(drift), time.value)
  }

  Repeat { period, drift }
}

fn walk_lap(rule: Rule, grid: Grid, start: Ant, period: Int, max_cells: Int) -> Lap {
  require period > 0
  claim if succeeds { result.is_true(Scene { rule, grid, start }, period) }

  spec scene = Scene { rule, grid, start }
  var lap = Lap { ant: start, painted: Map(), bounds: grid.extent }
  for step in 0..period {
    invariant lap.is_true(scene, step)

    proof color_is_true(lap, scene, step, lap.ant.at)
    cell = lap.ant.at
    action = rule.action(lap.ant.state, lap.color(grid, cell))
    lap.painted[cell] = action.paint
    if lap.painted.size > max_cells { fail OutOfMemory {} }
    lap.bounds = lap.bounds.including(cell)
    lap.ant = lap.ant.after(action)
  }

  lap
}

// Returns a cell's color after the lap.
fn Lap.color(self, grid: Grid, cell: Point) -> u8 { @painted.get(cell) else grid.color(cell) }

// Whether each later lap will find, where this one found `first`, the color that this one did.
fn Lap.is_clear_ahead(
  self,
  grid: Grid,
  first: Point,
  drift: Point,
  scene: ProofOnly<Scene>,
  period: ProofOnly<Int>,
) -> Bool {
  proved require identical(scene.grid, grid), @is_true(scene, period)
  claim result == is_clear(scene, period, cell_of(drift), cell_of(first))

  expected = grid.color(first)
  var cell = first
  loop {
    invariant ground(grid, cell_of(cell)) == expected
    invariant is_clear(scene, period, cell_of(drift), cell_of(cell))
      == is_clear(scene, period, cell_of(drift), cell_of(first))

    next = cell.plus(drift)
    proof color_is_true(self, scene, period, next)
    proof future.clear_to_next(scene, period, cell_of(drift), cell_of(cell))
    if @color(grid, next) != expected { return false }

    proof future.clear_from_next(scene, period, cell_of(drift), cell_of(cell))
    if @painted.has(next) { return true }
    if is_past(@bounds, next, drift) {
      prove is_clear(scene, period, cell_of(drift), cell_of(next)) by {
        prove every count: Whole {
          is_clear_for(scene, period, cell_of(drift), cell_of(next), count.value)
        } by {
          past_is_clear(self, scene, period, drift, cell_of(next), count.value)
        }
      }

      return true
    }

    cell = next
  }
}

// Whether the cell is outside the bounds, on a side that the drift leads away from.
fn is_past(bounds: Bounds, cell: Point, drift: Point) -> Bool {
  (drift.x > 0 and cell.x > bounds.high.x)
    or (drift.x < 0 and cell.x < bounds.low.x)
    or (drift.y > 0 and cell.y > bounds.high.y)
    or (drift.y < 0 and cell.y < bounds.low.y)
}

// Whether the lap is a true record of the scene's first steps.
spec fn Lap.is_true(self, scene: Scene, steps: Int) -> Bool {
  place_of(@ant) == ant_at(scene, steps)
    and (every cell: Cell {
      if is_within(cell, scene.grid.extent) { is_within(cell, @bounds) }
    })
    and (every cell: Cell {
      if is_visited(scene, steps, cell) { is_within(cell, @bounds) }
    })
    and (every cell: Point {
      @painted.has(cell) == is_visited(scene, steps, cell_of(cell))
    })
    and (every cell, color in @painted { color == color_at(scene, steps, cell_of(cell)) })
}

proof fn color_is_true(lap: Lap, scene: Scene, steps: Int, cell: Point) {
  require lap.is_true(scene, steps)
  claim (lap.painted.get(cell) else ground(scene.grid, cell_of(cell)))
    == color_at(scene, steps, cell_of(cell))

  if not lap.painted.has(cell) { future.unvisited_is_unchanged(scene, steps, cell_of(cell)) }
}

// A line that has left the bounds has only blank cells, before the lap and after it.
proof fn past_is_clear(lap: Lap, scene: Scene, period: Int, drift: Point, cell: Cell, count: Int) {
  require lap.is_true(scene, period)
  require (drift.x > 0 and cell.x > lap.bounds.high.x)
    or (drift.x < 0 and cell.x < lap.bounds.low.x)
    or (drift.y > 0 and cell.y > lap.bounds.high.y)
    or (drift.y < 0 and cell.y < lap.bounds.low.y)
  decreases max(count, 0)
  claim is_clear_for(scene, period, cell_of(drift), cell, count)

  if count > 0 {
    next = moved(cell, cell_of(drift))
    future.unvisited_is_unchanged(scene, period, next)
    past_is_clear(lap, scene, period, drift, next, count - 1)
  }
}
