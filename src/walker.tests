import tasks
import ./ant { Point }
import ./census { Census }
import ./plain { Plain }
import ./rule { Turn }
import ./samples { Recipe }
import ./setup { plenty, walked }

// Compares the ant and every cell with the plain version's, after as many steps.
fn expect_plain_result(walker: Walker) {
  var plain = Plain { rule: walker.rule }
  plain.walk(walker.steps)
  expect walker.ant.at == Point { x: plain.x, y: plain.y }
  expect (walker.ant.heading.dx, walker.ant.heading.dy) == (plain.dx, plain.dy)
  expect walker.ant.state == plain.state

  var painted = 0, low = (0, 0), high = (0, 0)
  for (x, y), color in plain.cells {
    expect walker.grid.color(Point { x, y }) == color
    if color == 0 { continue }
    painted += 1
    low = (min(low.0, x), min(low.1, y))
    high = (max(high.0, x), max(high.1, y))
  }

  census = Census.of(walker.grid)
  expect census.painted == painted
  expect census.bounds.low == Point { x: low.0, y: low.1 }
  expect census.bounds.high == Point { x: high.0, y: high.1 }
}

fn Walker.step(edit self) {
  var trace = Trace.new(bench.sight_kinds(@rule), 1), track = Track.new()
  @watch(
    edit trace,
    edit track,
    _ => Stretch { steps: 1, while_periodic: false },
    (_, edit _) => false,
  )
}

test "single steps match the plain version" (recipe: Recipe) {
  var walker = Walker.new(recipe.rule(), plenty)
  for _ in 0..1500 { walker.step() }
  expect walker.steps == 1500
  expect_plain_result(walker)
}

test "no step is taken once memory is full" {
  var walker = Walker.new(Rule.parse("NN"), 2000)
  for _ in 0..193 { walker.step() }  // The last of these makes a fourth page.
  expect walker.step() fails grid.OutOfMemory {}
  expect walker.steps == 193
  expect_plain_result(walker)
}

type Leg = step | walk(u8) | long_walk

test "jumps and steps, in any mix, match the plain version" (recipe: Recipe, legs: [Leg; 6]) {
  var walker = Walker.new(recipe.rule(), plenty), steps = 0
  for leg in legs {
    match leg {
      :step => {
        steps += 1
        walker.step()
      }
      :walk(length) => {
        steps += length
        walker.walk_to(steps)
      }
      :long_walk => {
        steps += 1500
        walker.walk_to(steps)
      }
    }

    expect walker.steps == steps
  }

  expect_plain_result(walker)
}

test "a walker that goes back to a bookmark walks on from there" (recipe: Recipe, legs: [u8; 3]) {
  [first, second, third] = legs
  var walker = walked(recipe.rule(), Int(first) * 5)
  bookmark = walker.bookmark()
  for length in [second, third] {
    walker.walk_to(walker.steps + Int(length) * 5)
    expect_plain_result(walker)
    walker.go_back_to(bookmark)
    expect walker.steps == Int(first) * 5
    expect_plain_result(walker)
  }
}

test "and so does one that has made leaps since" {
  rule = Rule.parse(each("RL", "RRLLLRLLLRRR", "URRR"))
  var walker = walked(rule, 100_000)
  bookmark = walker.bookmark()
  walker.walk_to(3_000_000)
  walker.go_back_to(bookmark)
  walker.walk_to(500_000)
  expect_plain_result(walker)
}

test "going back never holds a third grid" {
  steps = tasks.isolated(limits: tasks.Limits { memory: 10 << 20 }, () => {
    var walker = Walker.new(samples.scribbler(), 4 << 20)
    walker.walk_to(1_400_000)
    bookmark = walker.bookmark()
    walker.walk_to(1_400_001)
    walker.go_back_to(bookmark)
    walker.steps
  })

  expect steps == 1_400_000
}

test "an ant that never leaves its patch still stops on time" {
  walker = walked(Rule.parse(each("R", "U", "RRR")), 3 * patch.max_steps + 1)
  expect walker.steps == 3 * patch.max_steps + 1
  expect_plain_result(walker)
}

test "the last color isn't taken for a wall, and the last state is kept" {
  last_color = "R".repeat(254) + "N"
  last_state = "\{" + `{{1,2,254},{0,2,254}},`.repeat(254) + `{{1,2,254},{0,8,254}}}`
  walker = walked(Rule.parse(each(last_color, last_state)), 20_000)
  expect_plain_result(walker)
}

test "no jump is made once memory is full" {
  var walker = Walker.new(Rule.parse("RL"), 5000)
  expect walker.walk_to(1_000_000) fails grid.OutOfMemory {}
  expect walker.steps > 10_000
  expect_plain_result(walker)
}

test "familiar ground is looked up, with the same result, in each layout" {
  walker = walked(Rule.parse(each("RL", "RLRL", "RL".repeat(8), "LLR".repeat(6))), 40_000)
  expect walker.recalled_steps > 20_000
  expect_plain_result(walker)
}

test "a walk can stop at any step of a crossing that's remembered" {
  var walker = walked(Rule.parse("RL"), 15_000)
  for length in 1..=250 {
    goal = walker.steps + length
    walker.walk_to(goal)
    expect walker.steps == goal
  }

  expect_plain_result(walker)
}

// Crosses one patch, and then strolls if the memo isn't paying its way.
fn Walker.jump(edit self, last_step: Int) {
  var lookout = Lookout.until(@steps + 1, last_step)
  @travel(edit lookout)
}

// Overdraws the memo's balance before each jump, so that every jump is followed by a stroll.
fn Walker.stroll_to(edit self, last_step: Int) {
  while @steps < last_step {
    @balance = -balance.most
    @jump(last_step)
  }
}

test "strolls leave the bench clean for each other, and for jumps" (recipe: Recipe) {
  var walker = Walker.new(recipe.rule(), plenty)
  walker.stroll_to(700)
  walker.walk_to(1000)
  walker.stroll_to(3000)
  expect walker.steps == 3000
  expect_plain_result(walker)
}

test "a stroll stops at each edge of the bench, in each layout" {
  // The ant turns once, or not at all, and then draws a straight line.
  turn = each(1, 2, 4, 8)
  colors = each(2, 4, 16, 17)
  first = List.filled(colors, "\{1,{turn},1}").join(",")
  later = List.filled(colors, "\{{colors - 1},1,1}").join(",")
  var walker = Walker.new(Rule.parse("\{\{{first}},\{{later}}}"), plenty)
  walker.stroll_to(1000)
  expect_plain_result(walker)
}

test "a stroll that runs out of memory keeps what it has painted" {
  var walker = Walker.new(Rule.parse("RLR"), 5000)
  expect walker.stroll_to(10_000_000) fails grid.OutOfMemory {}
  expect_plain_result(walker)
}

test "in disorder the memo is set aside" {
  var walker = Walker.new(Rule.parse("RLR"), plenty), jumps = 0
  while walker.steps < 500_000 {
    walker.jump(500_000)
    jumps += 1
  }

  expect jumps < 2000
  expect_plain_result(walker)
}

test "strings of left and right turns match the plain version" (
  lefts: u64,
  extra: u8,
  legs: [u8; 4],
) {
  colors = each(3, 14, 64, 65)
  turns = List<Turn>.filled_by(colors, color => {
    if lefts.rotate_right(color) % 2 == 1 { :left } else { :right }
  })

  var walker = Walker.new(Rule.of_turns(turns), plenty)
  walker.stroll_to(2000 + Int(extra))
  for leg in legs { walker.walk_to(walker.steps + leg) }
  expect walker.steps == 2000 + Int(extra) + legs.sum(leg => Int(leg))
  expect_plain_result(walker)
}

// Goes on as `travel` does, but by jumps and strolls alone.
fn Walker.travel_without_leaps(edit self, edit lookout: Lookout) {
  @leaps.rest_until(Int.max_value())
  @travel(edit lookout)
}

fn places_made(walker: Walker) -> List<Point> { walker.grid.made.since(0) }

// Only the leaper can run out of memory, so this also shows that the limit changes no move.
fn expect_leaps_change_nothing(rule: Rule, steps: Int, grid_bytes: Int) -> Walker {
  var leaper = Walker.new(rule, grid_bytes), jumper = Walker.new(rule, plenty)
  var high = Lookout { last_step: steps, due_age: 0, due_distance: 30, next_note: 0 }
  var low = copy high
  var has_failed = false
  while leaper.steps < steps and not has_failed {
    leaper.leaps.rest_until(0)
    leaper.travel(edit high) catch _ { has_failed = true }
    if has_failed { low.last_step = leaper.steps }
    if jumper.steps < low.last_step { jumper.travel_without_leaps(edit low) }
    expect (leaper.ant, leaper.steps) == (jumper.ant, jumper.steps)
    expect (leaper.recalled_steps, leaper.balance) == (jumper.recalled_steps, jumper.balance)
    expect has_failed or high == low

    high.due_age = 2 * leaper.steps
    high.due_distance = max(high.due_distance, leaper.ant.at.distance() * 3 / 2)
    low = copy high
  }

  expect places_made(leaper) == places_made(jumper)
  expect_plain_result(leaper)
  leaper
}

test "leaps give just what their jumps would, on generated rules" (recipe: Recipe) {
  _ = expect_leaps_change_nothing(recipe.rule(), 4000, plenty)
}

test "and on orderly ground in each layout, with or without enough memory" {
  set_time_limit(120s)
  rule = each(
    "RL",
    "RLRL",
    "LLR".repeat(6),
    "LRRRRRLLR",
    "RRLLLRLLLRRR",
    `{{{1,8,1},{1,8,1}},{{1,2,1},{0,1,0}}}`,
    `{{{1,2,0},{0,1,0}}}`,
  )

  _ = expect_leaps_change_nothing(Rule.parse(rule), 300_000, each(30_000, plenty))
}

// A sweep frees the ids that leaps are remembered by. Left to itself, one is too rare to test.
test "leaps still match the plain version when the grid is often swept" {
  set_time_limit(120s)
  rule = each("RL", "LLR".repeat(6), "RRLLLRLLLRRR", `{{{1,8,1},{1,8,1}},{{1,2,1},{0,1,0}}}`)
  var walker = Walker.new(Rule.parse(rule), plenty)
  leg = each(7000, 20_000)
  while walker.steps < 300_000 {
    walker.leaps.rest_until(0)
    walker.walk_to(walker.steps + leg)
    walker.grid.share_and_sweep()
  }

  expect_plain_result(walker)
}

test "leaps are forgotten when the memo loses a crossing" {
  var walker = walked(Rule.parse("RL"), 30_000)
  walker.jump(40_000)
  expect walker.leaps.hops.size > 100

  // No ant has this pose.
  losses = walker.memo.losses
  for n in 0..1000 {
    junk = Patch { tiles: [u64(n), 0, 0, 0], ant: 0 }
    hop = patch.Hop { steps: 1, dx: 0, dy: 0 }
    walker.memo.remember(junk, Crossing { tiles: junk.tiles, next_entrance: 0, hop })
  }

  expect walker.memo.losses > losses
  walker.jump(40_000)
  expect walker.leaps.hops.size == 1
}

test "a long highway takes little time or memory" {
  ant = tasks.isolated(limits: tasks.Limits { memory: 4 << 20 }, () => {
    walked(Rule.parse("RL"), 9977 + 104 * 2_000_000).ant
  })

  var plain = Plain { rule: Rule.parse("RL") }
  plain.walk(9977)
  expect ant.at == Point { x: plain.x - 4_000_000, y: plain.y - 4_000_000 }
}
