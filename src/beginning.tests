import tasks
import ./family
import ./plain { Plain }
import ./samples { Recipe }
import ./setup { plenty, roomy_budget, walked }
import ./study { study }

// Returns the rule's repeat and where it's proved, if that's within these steps.
fn proof_of(rule: Rule, steps: Size) -> (Repeat, Milestone)? {
  done = study(rule, steps, roomy_budget)
  :repeats(found) = done.fate else return none
  (found, done.settled)
}

fn plain_milestone(rule: Rule, steps: Int) -> Milestone {
  var plain = Plain { rule }
  plain.walk(steps)
  Milestone { steps, at: Point { x: plain.x, y: plain.y } }
}

fn expect_plain_beginning(rule: Rule, steps: Size) {
  (found, proved) = proof_of(rule, steps) else return
  expected = plain_milestone(rule, plain.beginning(rule, found.period, proved.steps))
  expect find(rule, found, proved, plenty) == expected

  var search = Search { earliest: 0, latest: proved }
  search.narrow(rule, found, plenty, moves_bookmark: false)
  expect search.latest == expected
}

test "a repeat begins where the plain ant's does, with or without bookmarks" (recipe: Recipe) {
  expect_plain_beginning(recipe.rule(), 5000)
}

test "and so it does for all the strings of up to four turns" {
  set_time_limit(120s)
  strings = family.Family { colors: each(1, 2, 3, 4), states: none, has_all_turns: true }
  strings.each_rule(rule => expect_plain_beginning(rule, 20_000))
}

test "some known beginnings" {
  (name, steps, x, y) = each<(Str, Int, Int, Int)>(
    ("N", 0, 0, 0),
    ("RRR", 0, 0, 0),
    ("RL", 9977, -15, 10),
    ("RLRL", 10_077, -15, 8),
    (`{{{1,4,1},{0,2,1}},{{0,2,1},{1,2,0}}}`, 57_292, 2, 18),
    (`{{{1,2,1},{0,8,0}},{{1,1,0},{0,4,0}}}`, 561_798, 84, -96),
  )

  rule = Rule.parse(name)
  (found, proved) = proof_of(rule, 1_000_000) else panic("these all repeat")
  expect find(rule, found, proved, plenty) == Milestone { steps, at: Point { x, y } }
}

test "it doesn't matter how long a repeat has gone unnoticed" {
  rule = Rule.parse("RL")
  (found, _) = proof_of(rule, 20_000) else panic("it's a highway")
  walker = walked(rule, each(9977, 9978, 10_081, 1_000_000_000))
  proved = Milestone { steps: walker.steps, at: walker.ant.at }
  expect find(rule, found, proved, plenty) == plain_milestone(rule, 9977)
}

test "a search keeps to its room, and gives the same beginning until that's too small for the grid" {
  set_time_limit(120s)
  rule = samples.tiring_scribbler()
  (found, proved) = proof_of(rule, 10_000_000) else panic("it's a loop")
  small_walker_bytes = 2 << 20

  // The grid takes 9M. So these have room for a bookmark, for the grid alone, and for neither.
  (bytes, fits) = each((20 << 20, true), (10 << 20, true), (8 << 20, false))
  began = tasks.isolated(
    limits: tasks.Limits { memory: bytes + small_walker_bytes },
    () => find(rule, found, proved, bytes),
  )

  expect began?.steps == if fits { some(plain.beginning(rule, 4, 3_600_000)) } else { none }
}
