import bytes
import ./ant { Point }
import ./plain { Plain }
import ./samples { Recipe }
import ./setup { roomy_budget, share_of, sighted, smallest_budget }

fn studied(rule: Str, steps: Size) -> Study { study(Rule.parse(rule), steps, roomy_budget) }

fn period_and_drift(rule: Str) -> (Int, Int, Int)? {
  :repeats(found) = studied(rule, 500_000).fate else return none
  (found.period, found.drift.x, found.drift.y)
}

test "well-known ants" {
  expect period_and_drift("RL") == (104, -2, -2)
  expect period_and_drift("LR") == (104, 2, -2)
  expect period_and_drift("RRL")?.0 == 18
  expect period_and_drift("LLRRRLRLRLLR") is not none
  expect period_and_drift("N") == (1, 0, 1)
  expect period_and_drift("RR") == (8, 0, 0)
  expect period_and_drift(each("RLR", "LLRR")) is none
}

// Each of these repeats itself along an edge for many laps, until it comes to a corner.
test "a long straight stretch isn't a highway" {
  rule = each("LRRRRRLLR", "RRLLLRLLLRRR", `{{{1,8,1},{1,8,1}},{{1,2,1},{0,1,0}}}`)
  expect period_and_drift(rule) is none
}

test "a highway is caught soon after it starts, even at the very end" {
  expect studied("RL", 1 << 50).walker.steps < 15_000
  expect studied("RL", 10_700).fate is :repeats(_)
  expect studied("RL", 9976).fate is :open(_)
}

test "what's said of an ant is what the plain ant does" (recipe: Recipe, length: u8) {
  steps = Int(length) * 9
  found = study(recipe.rule(), steps, smallest_budget)
  var plain = Plain { rule: recipe.rule() }
  plain.walk(found.walker.steps)
  expect found.walker.ant.at == Point { x: plain.x, y: plain.y }
  :repeats(repeat) = found.fate else {
    expect found.fate is :open(_) and found.walker.steps == steps
    return
  }

  expect found.walker.steps <= steps
  expect plain.repeats(repeat.period, 20)
  for shorter in 1..repeat.period { expect not plain.repeats(shorter, 2 * repeat.period) }
  plain.walk(repeat.period)
  expect found.walker.ant.at.plus(repeat.drift) == Point { x: plain.x, y: plain.y }
}

fn expect_same_as_by_default(rule: Rule, steps: Size, budget: Budget) {
  found = sighted(rule, steps, budget)
  if found.fate is :out_of_memory { return }
  expect found == sighted(rule, steps)
}

// This is enough steps for the smallest limits to matter, if they had a say in the watching.
test "an ant that fits is reported alike under any limit, however that's shared" (
  recipe: Recipe,
  doublings: u8,
  sharers: u8,
) {
  set_time_limit(120s)
  limit = budget.min_limit << (doublings % 8)
  ants = 1 + sharers % budget.max_ants(limit)
  expect_same_as_by_default(recipe.rule(), 1_500_000, share_of(limit, ants))
}

test "and so is an orderly one, whose grid is swept sooner when it has less room" {
  set_time_limit(120s)
  rule = Rule.parse(each("URRR", "LRRRRRLLR", "RRLLLRLLLRRR", "LRRRRRLLR".repeat(8)))
  tight = each(smallest_budget, share_of(64 << 20, 4))
  expect_same_as_by_default(rule, 5_000_000, tight)
}

test "an ant that outgrows its memory has no other fate" {
  small = Budget { max_period: 1000, grid_bytes: 5000, watch_bytes: 1 << 20 }
  expect study(Rule.parse("RLR"), 1 << 40, small).fate is :out_of_memory
}

// The runtime measures the grid here, and knows nothing of how the program counts it. Up to a few
// hundred pages that are waiting to be swept have their own room in the budget.
fn expect_stopped_only_when_full(rule: Rule, steps: Size, grid_bytes: Int) {
  var found = study(rule, steps, Budget { max_period: 1000, grid_bytes, watch_bytes: 1 << 20 })
  var is_stopped = found.fate is :out_of_memory
  if not is_stopped {
    found.walk_to(steps) catch OutOfMemory(_) { is_stopped = true }
  }

  held = bytes.memory_size(found.walker.grid) else panic("a grid has only plain data")
  expect held <= grid_bytes + (320 << 10)
  if is_stopped { expect held >= grid_bytes * 3 / 4 } else { expect found.walker.steps == steps }
}

test "any ant is stopped only when what's held for it fills its share" (recipe: Recipe, room: u8) {
  expect_stopped_only_when_full(recipe.rule(), 300_000, (100 + Int(room)) << 12)
}

test "and so is one that goes far, whether it's orderly or not" {
  set_time_limit(120s)
  rule = each(
    Rule.parse("N"),
    Rule.parse("N".repeat(17)),
    Rule.parse("RL".repeat(9)),
    Rule.parse("LRRRRRLLR".repeat(2)),
    Rule.parse("URRR".repeat(5)),
    samples.scribbler(),
  )

  expect_stopped_only_when_full(rule, 20_000_000, each(1 << 19, 1 << 20))
}

test "a lap is given up only if it won't fit in the room that the grid has left either" {
  tight = Budget { max_period: 1000, grid_bytes: 1 << 20, watch_bytes: 2000 }
  expect study(Rule.parse("RL"), 20_000, tight).fate == studied("RL", 20_000).fate

  // This grid has room for the ant's pages, and no more.
  walker = studied("RL", 20_000).walker
  full = Budget { ..tight, grid_bytes: 640 * walker.grid.made.size() }
  expect study(Rule.parse("RL"), 20_000, Budget { ..full, watch_bytes: 1 << 20 }).fate
    is :repeats(_)
  expect study(Rule.parse("RL"), 20_000, full).fate is :out_of_memory
}

test "an ant that swings in and out isn't watched again at each swing" {
  walker = studied(`{{{1,8,1},{1,8,1}},{{1,2,1},{0,1,0}}}`, 3_000_000).walker
  expect walker.recalled_steps > walker.steps * 3 / 4
}

test "the guesses at some well-known shapes" {
  (rule, shape) = each<(Str, Shape)>(
    ("RRRRRLRRRRRR", :spiral),
    (`{{{1,8,1},{1,8,1}},{{1,2,1},{0,1,0}}}`, :spiral),
    ("RRLLLRLLLRRR", :pattern),
    (`{{{1,2,0},{0,1,0}}}`, :pattern),  // This one counts in binary.
    ("RLR", :disorder),
  )

  expect studied(rule, 10_000_000).fate == :open(shape)
}

test "an ant that's back on the origin isn't a spiral" {
  found = studied("RLLLRLLLLLLL", 31_932)
  expect found.walker.ant.at == ant.origin
  expect found.fate != :open(:spiral)
}

// These are numbered counterclockwise.
fn quadrant(plain: Plain) -> Int {
  if plain.y >= 0 { Int(plain.x < 0) } else { 2 + Int(plain.x >= 0) }
}

// Each of these goes round for a while, and then comes back to the origin or unwinds.
test "wherever it's stopped, a spiral has gone right round since it was last on the origin" {
  set_time_limit(120s)
  rule = each(
    "RLLLRLLLLLLL",
    "RLLLLLLRLRLL",
    `{{{0,1,1},{0,2,1}},{{1,4,0},{1,8,1}}}`,
    `{{{1,2,1},{0,2,1}},{{1,1,0},{0,8,1}}}`,
  )

  var plain = Plain { rule: Rule.parse(rule) }, quarters = 0, least = 0, most = 0
  for steps in 1..=650_000 {
    before = quadrant(plain)
    plain.walk(1)
    quarters += (quadrant(plain) - before + 5) % 4 - 1
    (least, most) = (min(least, quarters), max(most, quarters))

    is_home = plain.x == 0 and plain.y == 0
    has_just_come_back = is_home and most - least >= 8
    if is_home { (least, most) = (quarters, quarters) }

    has_gone_round = quarters - least >= 4 or most - quarters >= 4
    if not has_gone_round and (has_just_come_back or steps % 4999 == 0) {
      expect studied(rule, steps).fate != :open(:spiral)
    }
  }
}
