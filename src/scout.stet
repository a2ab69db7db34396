// Watches an ant for a while, guesses its period, and has the guess verified.
import ./bench
import ./future { Scene }
import ./repeat { Repeat }
import ./shape { Track }
import ./trace { Trace, bytes_for }
import ./walker { Stretch, Walker }

// Takes at most `window` single steps. If the ant is already repeating itself for good, with a
// period of up to half the window, it returns that repeat. `bytes` is for the trace and a lap.
pub fn scout(edit walker: Walker, edit track: Track, window: Int, bytes: Int) -> Repeat? {
  proved require walker.is_true()
  claim if succeeds and result is some(found) { found.is_true_of(walker.rule, walker.steps) }
  claim walker.is_true() and walker.follows(old walker)

  kinds = bench.sight_kinds(walker.rule)
  lap_bytes = bytes - bytes_for(kinds, window)
  var trace = Trace.new(kinds, window)
  while trace.size() < window {
    watch_until_likely(edit walker, edit trace, edit track, window)

    // The period can only grow from here.
    period = trace.period()
    if 2 * period > window { return none }
    if shortest_repeat(walker, period, lap_bytes) is some(found) { return found }
  }

  none
}

// Stops once the trace has two laps to ask about, or at the very step that makes its period more
// than half the window. Asking only as the trace doubles keeps the cost of wrong guesses in
// proportion to the window.
fn watch_until_likely(edit walker: Walker, edit trace: Trace, edit track: Track, window: Int) {
  proved require walker.is_true()
  claim walker.is_true() and walker.follows(old walker)

  walker.watch(
    edit trace,
    edit track,
    seen => stretch_from(seen, window),
    (seen, edit longer) => {
      longer.settle()
      (laps, due) = (2 * longer.period(), next_look(seen, window))
      laps <= window and (longer.size() < due or laps > due)
    },
  )
}

fn next_look(seen: Int, window: Int) -> Int { min(1 << seen.bit_width(), window) }

fn stretch_from(seen: Int, window: Int) -> Stretch {
  due = next_look(seen, window)
  if seen < window / 2 {
    return Stretch { steps: min(due, window / 2) - seen, while_periodic: false }
  }

  Stretch { steps: due - seen, while_periodic: seen > 0 }
}

// The ant may have settled into a shorter period just as the trace ended, so this tries the
// factors.
fn shortest_repeat(walker: Walker, period: Int, lap_bytes: Int) -> Repeat? {
  proved require walker.is_true()
  claim if succeeds and result is some(found) { found.is_true_of(walker.rule, walker.steps) }

  whole = try verify(walker, period, lap_bytes)
  for factor in 1..=period / 2 {
    if period % factor != 0 { continue }
    if verify(walker, factor, lap_bytes) is some(shorter) { return shorter }
  }

  whole
}

fn verify(walker: Walker, period: Int, lap_bytes: Int) -> Repeat? {
  proved require walker.is_true()
  claim if succeeds and result is some(found) { found.is_true_of(walker.rule, walker.steps) }

  // The grid doesn't grow meanwhile, so the lap can borrow the room that it has left.
  room = lap_bytes + max(walker.grid.bytes_left(), 0)
  found = try repeat.verify(walker.rule, walker.grid, walker.ant, period, room)
  spec scene = Scene { rule: walker.rule, grid: walker.grid, start: walker.ant }
  proof future.repeat_is_in_history(scene, walker.steps, period, found.drift)
  found
}
