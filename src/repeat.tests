import ./plain { Plain }
import ./samples { Recipe }
import ./setup { plenty, walked }
import ./walker { Walker }

fn verified(walker: Walker, period: Int) -> Repeat? {
  verify(walker.rule, walker.grid, walker.ant, period, plenty)
}

fn paint(edit grid: Grid, cell: Point) {
  slot = grid.slot(cell.x >> grid.layout.x_shift, cell.y >> grid.layout.y_shift)
  grid.store(slot, grid.layout.painted(grid.load(slot), cell.x, cell.y, 1))
}

test "Langton's highway begins after exactly 9,977 steps" {
  expect verified(walked(Rule.parse("RL"), 9976), 104) is none
  walker = walked(Rule.parse("RL"), 9977)
  expect verified(walker, 104) == Repeat { period: 104, drift: Point { x: -2, y: -2 } }
  expect verified(walker, each(1, 52, 103, 105)) is none
}

test "a loop has no drift, and has to restore its cells" {
  walker = walked(Rule.parse("RRR"), 0)
  expect verified(walker, 4) is none
  expect verified(walker, 12) == Repeat { period: 12, drift: ant.origin }
}

test "one painted cell far down the road is enough to refuse a highway" {
  (turn, direction) = each((1, (0, 1)), (2, (1, 0)), (4, (0, -1)), (8, (-1, 0)))
  walker = walked(Rule.parse("\{\{\{1,{turn},1},\{1,1,1}},\{\{1,1,1},\{0,2,0}}}"), 1)
  expect verified(walker, 1) is not none

  var grid = copy walker.grid
  far = Point { x: 5000 * direction.0, y: 5000 * direction.1 }
  paint(edit grid, far.plus(Point { x: direction.1, y: direction.0 }))
  expect verify(walker.rule, grid, walker.ant, 1, plenty) is not none
  paint(edit grid, far)
  expect verify(walker.rule, grid, walker.ant, 1, plenty) is none
}

test "a highway is refused for just the obstacles that the ant would hit" {
  walker = walked(Rule.parse("RL"), 10_500)
  var on_road = Plain { rule: walker.rule }, hits = 0
  on_road.walk(10_500)
  for across in -15..=15 {
    obstacle = walker.ant.at.plus(Point { x: across - 70, y: -70 })
    var grid = copy walker.grid, plain = copy on_road
    paint(edit grid, obstacle)
    plain.cells[(obstacle.x, obstacle.y)] = 1
    goes_on = plain.repeats(104, 50)
    expect (verify(walker.rule, grid, walker.ant, 104, plenty) is not none) == goes_on
    if not goes_on { hits += 1 }
  }

  expect 0 < hits < 31
}

test "a repeat is verified exactly when the plain ant goes on with it" (recipe: Recipe, steps: u8) {
  walker = walked(recipe.rule(), steps)
  var plain = Plain { rule: walker.rule }
  plain.walk(steps)
  for period in 1..=12 {
    expect (verified(walker, period) is not none) == plain.repeats(period, 300)
  }
}

test "a lap that doesn't fit in memory gives no verdict" {
  walker = walked(Rule.parse("RL"), 9977)
  expect verify(walker.rule, walker.grid, walker.ant, 104, 1000) fails OutOfMemory {}
}
