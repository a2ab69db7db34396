import ./ant { Point }
import ./plain { Plain }
import ./samples { Recipe }

const plenty = 1 << 30

// Compares the ant and every cell with the plain version's, after as many steps.
fn expect_plain_result(walker: Walker) {
  var plain = Plain { rule: walker.rule }
  plain.walk(walker.steps)
  expect walker.ant.at == Point { x: plain.x, y: plain.y }
  expect (walker.ant.heading.dx, walker.ant.heading.dy) == (plain.dx, plain.dy)
  expect walker.ant.state == plain.state

  var painted = 0, low = (0, 0), high = (0, 0)
  for (x, y), color in plain.cells {
    expect walker.grid.color(Point { x, y }) == color
    if color == 0 { continue }
    painted += 1
    low = (min(low.0, x), min(low.1, y))
    high = (max(high.0, x), max(high.1, y))
  }

  census = walker.grid.census()
  expect census.painted == painted
  expect census.bounds.low == Point { x: low.0, y: low.1 }
  expect census.bounds.high == Point { x: high.0, y: high.1 }
}

test "single steps match the plain version" (recipe: Recipe) {
  var walker = Walker.new(recipe.rule(), plenty)
  for _ in 0..1500 { _ = walker.step() }
  expect walker.steps == 1500
  expect_plain_result(walker)
}

test "a step that doesn't fit in memory isn't taken" {
  var walker = Walker.new(Rule.parse("NN"), 2000)
  for _ in 0..192 { _ = walker.step() }
  expect walker.step() fails grid.OutOfMemory {}
  expect walker.steps == 192
  expect_plain_result(walker)
}
