// Watches an ant for a while, guesses its period, and has the guess verified.
import ./repeat { Repeat }
import ./walker { Walker }

// The memory that it takes to watch one step.
pub const step_bytes = 8

// The shortest period of a sequence, kept up to date as it grows, by the method of Knuth, Morris
// and Pratt. `borders[i]` is the size of the longest start of `items[..=i]` that's also its end.
type Trace { items: List<u32> = [], borders: List<u32> = [] }

fn Trace.push(edit self, item: u32) {
  var border = @borders.last() else 0
  while border > 0 and @items[border] != item { border = @borders[border - 1] }
  if not @items.is_empty() and @items[border] == item { border += 1 }
  @items.push(item)
  @borders.push(border)
}

fn Trace.period(self) -> Int { @items.size - (@borders.last() else 0) }

// Takes at most `window` single steps. If the ant is already repeating itself for good, with a
// period of up to half the window, it returns that repeat.
pub fn scout(edit walker: Walker, window: Int, lap_bytes: Int) -> Repeat? {
  var trace = Trace {}
  trace.items.reserve_exact(window)
  trace.borders.reserve_exact(window)
  for seen in 1..=window {
    ant = walker.ant
    color = walker.step()
    trace.push((u32(ant.state) << 16) | (u32(Int(ant.heading)) << 8) | u32(color))

    // The period can only grow from here.
    period = trace.period()
    if 2 * period > window { return none }

    // Asking only as the trace doubles keeps the cost of wrong guesses in proportion to the window.
    if 2 * period <= seen and (seen.is_power_of_two() or seen == window) {
      if shortest_repeat(walker, period, lap_bytes) is some(found) { return found }
    }
  }

  none
}

// The ant may have settled into a shorter period just as the trace ended, so this tries the
// factors.
fn shortest_repeat(walker: Walker, period: Int, lap_bytes: Int) -> Repeat? {
  whole = try repeat.verify(walker.rule, walker.grid, walker.ant, period, lap_bytes)
  for factor in 1..=period / 2 {
    if period % factor != 0 { continue }
    if repeat.verify(walker.rule, walker.grid, walker.ant, factor, lap_bytes) is some(shorter) {
      return shorter
    }
  }

  whole
}
