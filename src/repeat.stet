// Verifies that an ant repeats itself for ever, on a highway or in a loop.
//
// The ant walks one lap, in thought, and has to end it with the heading and the state that it began
// with. The next lap is then the same one moved along by the drift, if each cell that it reads has
// the color that the matching cell had. So from each cell of the lap, we follow a line in steps of
// the drift, and check the colors until the line meets the lap again or is past all paint.
//
// This uses single steps, and nothing of the bench, the memo or the search that guessed the period.
import ./ant { Ant, Bounds, Point }
import ./grid { Grid, OutOfMemory }
import ./rule { Rule }

// A cell's share of the lap's map, even while that's being regrown.
const cell_bytes = 100

// Only `verify` makes one.
pub type Repeat { pub readonly period: Int, pub readonly drift: Point }

// `painted` has each cell that the lap visits, with the color that it leaves there. `bounds` holds
// those, and all of the grid's paint.
type Lap { ant: Ant, painted: Map<Point, u8>, bounds: Bounds }

// Returns none unless the ant, from now on, does the same every `period` steps.
pub fn verify(rule: Rule, grid: Grid, start: Ant, period: Int, max_bytes: Int) -> Repeat? {
  require period > 0

  lap = walk_lap(rule, grid, start, period, max_bytes / cell_bytes)
  if lap.ant.heading != start.heading or lap.ant.state != start.state { return none }

  drift = lap.ant.at.minus(start.at)
  for cell, _ in lap.painted {
    if not lap.is_clear_ahead(grid, cell, drift) { return none }
  }

  Repeat { period, drift }
}

fn walk_lap(rule: Rule, grid: Grid, start: Ant, period: Int, max_cells: Int) -> Lap {
  var lap = Lap { ant: start, painted: Map(), bounds: grid.extent }
  for _ in 0..period {
    cell = lap.ant.at
    action = rule.action(lap.ant.state, lap.color(grid, cell))
    lap.painted[cell] = action.paint
    if lap.painted.size > max_cells { fail OutOfMemory {} }
    lap.bounds = lap.bounds.including(cell)
    lap.ant = lap.ant.after(action)
  }

  lap
}

// Returns a cell's color after the lap.
fn Lap.color(self, grid: Grid, cell: Point) -> u8 { @painted.get(cell) else grid.color(cell) }

// Whether each later lap will find, where this one found `first`, the color that this one did.
fn Lap.is_clear_ahead(self, grid: Grid, first: Point, drift: Point) -> Bool {
  expected = grid.color(first)
  var cell = first
  loop {
    cell = cell.plus(drift)
    if @color(grid, cell) != expected { return false }
    if @painted.has(cell) or is_past(@bounds, cell, drift) { return true }
  }
}

// Whether the cell is outside the bounds, on a side that the drift leads away from.
fn is_past(bounds: Bounds, cell: Point, drift: Point) -> Bool {
  (drift.x > 0 and cell.x > bounds.high.x)
    or (drift.x < 0 and cell.x < bounds.low.x)
    or (drift.y > 0 and cell.y > bounds.high.y)
    or (drift.y < 0 and cell.y < bounds.low.y)
}
