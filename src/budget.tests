// What's set aside for each part is an estimate. These tests fill the parts up, and are stopped if
// that takes more.
import tasks
import ./ant { Ant, Point }
import ./balance { Swing }
import ./grid { Grid, OutOfMemory }
import ./leap { Leap, Leaps, Square }
import ./memo { Memo }
import ./patch { Crossing, Hop, Patch }
import ./picture
import ./png
import ./ranking { Ranking }
import ./repeat
import ./rule { Action, Rule }
import ./setup { plenty, sighted, smallest_budget, walked }
import ./trace { Trace }
import ./walker { Walker }

const hop = Hop { steps: 1, dx: 0, dy: 0 }

fn largest_rule() -> Rule {
  most = rule.max_count
  actions = List.filled(most * most, Action { paint: 1, turn: :right, state: 1 })
  Rule { states: most, colors: most, actions }
}

// A memo grows with the crossings that it's given, and this is far more than it ever keeps.
fn full_memo() -> Memo {
  var full = Memo.new()
  for n in 0..300_000 {
    tiles: [u64; 4] = [u64(n), 0, 0, 0]
    full.remember(Patch { tiles, ant: 0 }, Crossing { tiles, next_entrance: 0, hop })
  }

  full
}

// This has a leap in every slot, and more hops and new pages than an era lasts for.
fn full_leaps() -> Leaps {
  var full = Leaps.new()
  for n in 0..10_000 {
    square = Square { level: 0, parts: [u32(n), 0, 0, 0], ant: Ant {} }
    full.hops.grow_by(4, hop)
    full.remember(Leap {
      before: square,
      after: square,
      steps: 1,
      swing: Swing.of([]),
      made: List.filled(32, ant.origin),
      first_hop: 0,
      hop_count: 0,
    })
  }

  full
}

test "a walker's parts fit in what's set aside for them, all at their largest" {
  set_time_limit(120s)
  were_full = tasks.isolated(limits: tasks.Limits { memory: walker_bytes }, () => {
    walker = Walker.new(largest_rule(), plenty)
    var leaps = full_leaps(), memo = full_memo(), garbage = Grid.new(:one_bit, plenty)

    // These stand for the pages that are waiting to be swept.
    for n in 0..512 { _ = garbage.own_page(Point { x: n % 32, y: n / 32 }) }
    leaps.enter(leap.Era {})
    walker.steps == 0 and leaps.hops.is_empty() and memo.losses > 0
  })

  expect were_full
}

test "the longest trace fits in what's set aside for it" {
  window = 2 * smallest_budget.max_period
  size = tasks.isolated(limits: tasks.Limits { memory: smallest_budget.watch_bytes }, () => {
    var trace = Trace.new(1 << 18, window)
    trace.record(window, see => for step in 1..=window { see(u32(step.trailing_zeros())) })
    trace.settle()
    trace.size()
  })

  expect size == window
}

// These decide the step at which an ant is stopped.
test "each share is exact, even where the limit doesn't divide evenly" {
  (limit, ants, grid_bytes, watch_bytes) = each<(Limit, Int, Int, Int)>(
    (min_limit, 1, 9_633_792, 9_240_576),
    (1 << 30, 1, 905_576_448, 153_485_312),
    (64 << 20, 4, 5_505_024, 3_670_016),
    (64 << 20, 3, 9_175_040, 4_805_973),
    (100_000_003, 3, 18_318_609, 6_626_117),
    (100_000_003, 6, 6_181_952, 3_668_971),
    (1 << 30, 23, 20_943_026, 20_088_208),
    (1 << 50, 7, 125_344_318_881_792, 35_498_518_361_819),
  )

  expected = Budget { max_period: 1000, grid_bytes, watch_bytes }
  expect Budget.shared(limit, ants, 1000) == expected
  if ants == 1 { expect Budget.alone(limit, 1000) == expected }
}

test "a grid gives up room only for a trace that doesn't fit in a small share" {
  quarter = Budget.shared(64 << 20, 4, default_max_period)
  expect quarter.with_trace(trace.bytes_for(256, 2 * quarter.max_period)) == quarter
  expect quarter.with_trace(quarter.watch_bytes + 9).grid_bytes == quarter.grid_bytes - 9
}

// A map takes the most room for each cell as it's regrown, so this tries several sizes.
test "a lap is given up before it outgrows its share" {
  lap_bytes = each(10..20) * 100_000
  (line, blank) = (Rule.parse("NN"), Grid.new(:one_bit, 0))
  is_given_up = tasks.isolated(limits: tasks.Limits { memory: lap_bytes }, () => {
    _ = repeat.verify(line, blank, Ant {}, 1 << 20, lap_bytes) catch OutOfMemory(_) { return true }
    false
  })

  expect is_given_up
}

// The built program's code and stacks measure under 6 MB.
test "the largest picture fits in the rest of what no grid may use" {
  set_time_limit(120s)
  walker = walked(Rule.parse("LRRRRRLLR"), 100_000)
  bounds = ant.Bounds { low: Point { x: -500, y: -500 }, high: Point { x: 499, y: 499 } }
  size = tasks.isolated(
    limits: tasks.Limits { memory: program_bytes + scratch_bytes - (6 << 20) },
    () => {
      png.encode(picture.draw(walker.grid, 9, bounds, png.side)).size
    },
  )

  expect size > png.side * png.side
}

// A tail of 64 actions is longer than any survey could get to.
test "a full ranking of the largest rules fits in a third of the program's share" {
  set_time_limit(120s)
  var late = largest_rule()
  late.actions[late.actions.size - 64].turn = :left
  drawing = picture.Picture { width: 40, height: 40, scale: 1, shades: List.filled(40 * 40, 1) }
  sightings = [largest_rule(), late].map(rule => sighted(rule, 10_000, smallest_budget, drawing))
  expect sightings.all(one => one.beginning is not none)

  tasks.isolated(limits: tasks.Limits { memory: program_bytes / 3 }, () => {
    var latest = Ranking.new(ranking.max_places)
    latest.offer(sightings[0])
    for _ in 0..3 * ranking.max_places { latest.offer(sightings[1]) }
  })
}
