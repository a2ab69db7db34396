// Watches an ant for a while, guesses its period, and has the guess verified.
import ./repeat { Repeat }
import ./trace { Trace }
import ./walker { Walker }

// The memory that's set aside for each step that's watched.
pub const step_bytes = 8

// Takes at most `window` single steps. If the ant is already repeating itself for good, with a
// period of up to half the window, it returns that repeat.
pub fn scout(edit walker: Walker, window: Int, lap_bytes: Int) -> Repeat? {
  var trace = Trace.new(walker.sight_kinds(), window)
  while trace.size() < window {
    watch_until_likely(edit walker, edit trace, window)

    // The period can only grow from here.
    period = trace.period()
    if 2 * period > window { return none }
    if shortest_repeat(walker, period, lap_bytes) is some(found) { return found }
  }

  none
}

// Stops once the trace has two laps to ask about, or at the very step that makes its period more
// than half the window. Asking only as the trace doubles keeps the cost of wrong guesses in
// proportion to the window.
fn watch_until_likely(edit walker: Walker, edit trace: Trace, window: Int) {
  walker.walk_on_bench((edit bench, edit ant) => {
    seen = trace.size()
    next_look = min(1 << seen.bit_width(), window)
    if seen < window / 2 {
      bench.record(edit ant, min(next_look, window / 2) - seen, edit trace)
    } else if seen == 0 {
      bench.record(edit ant, 1, edit trace)
    } else {
      bench.record_while_periodic(edit ant, next_look - seen, edit trace)
    }

    trace.settle()
    laps = 2 * trace.period()
    laps <= window and (trace.size() < next_look or laps > next_look)
  })
}

// The ant may have settled into a shorter period just as the trace ended, so this tries the
// factors.
fn shortest_repeat(walker: Walker, period: Int, lap_bytes: Int) -> Repeat? {
  whole = try repeat.verify(walker.rule, walker.grid, walker.ant, period, lap_bytes)
  for factor in 1..=period / 2 {
    if period % factor != 0 { continue }
    if repeat.verify(walker.rule, walker.grid, walker.ant, factor, lap_bytes) is some(shorter) {
      return shorter
    }
  }

  whole
}
