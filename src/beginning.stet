// Finds the step at which a repeat began.
//
// A repeat can be verified at that step and at every later one, and at none before. So the ant is
// walked again from the start, and is stopped here and there to be asked.
import ./ant { Point }
import ./future { Scene }
import ./grid { OutOfMemory }
import ./history { Whole, ant_at, cell_of }
import ./repeat { Repeat }
import ./rule { Rule }
import ./walker { Walker }

// A count of steps, and where the ant is after them.
pub data Milestone { steps: Int, at: Point }

pub spec fn Milestone.is_true_of(self, rule: Rule) -> Bool {
  @steps >= 0 and cell_of(@at) == ant_at(rule, @steps).at
}

pub spec fn Milestone.is_beginning_of(self, rule: Rule, found: Repeat) -> Bool {
  @is_true_of(rule)
    and found.is_true_of(rule, @steps)
    and history.begins_at(rule, found.period, @steps)
}

// With a bookmark, an ant that has gone too far only loses its last stretch, so each stretch is
// half of what's in doubt. Without one it has to start again, so it goes in many short stretches.
const stretches_with_bookmark = 2
const stretches_without = 256

// Returns where a repeat began, given where it was proved, or none if that takes more than `bytes`
// for grids and laps.
pub fn find(rule: Rule, found: Repeat, proved: Milestone, bytes: Int) -> Milestone? {
  proved require proved.is_true_of(rule), found.is_true_of(rule, proved.steps)
  claim if result is some(first) { first.is_beginning_of(rule, found) }

  var search = Search { earliest: 0, latest: proved }

  // A bookmark may be as large as the grid.
  search.narrow(rule, found, bytes / 2, moves_bookmark: true) catch OutOfMemory(_) {
    search.narrow(rule, found, bytes, moves_bookmark: false) catch OutOfMemory(_) { return none }
  }

  proof closed_search_is_exact(search, rule, found)
  search.latest
}

// The repeat began at one of these, or between them.
type Search { earliest: Int, latest: Milestone }

spec fn Search.is_true_of(self, rule: Rule, found: Repeat) -> Bool {
  @latest.is_true_of(rule)
    and found.is_true_of(rule, @latest.steps)
    and (@earliest == 0 or not found.is_true_of(rule, @earliest - 1))
}

// Goes on until the two meet. The grid and a lap have `bytes` between them.
fn Search.narrow(edit self, rule: Rule, found: Repeat, bytes: Int, moves_bookmark: Bool) {
  proved require @is_true_of(rule, found)
  claim @is_true_of(rule, found)
  claim if succeeds { @earliest >= @latest.steps }

  stretches = if moves_bookmark { stretches_with_bookmark } else { stretches_without }
  var walker = Walker.new(rule, bytes)
  var bookmark = walker.bookmark()
  while @earliest < @latest.steps {
    // Each answer is about the step that the ant is really at, so the strides affect only the
    // speed.
    invariant @is_true_of(rule, found) and walker.is_true() and bookmark.is_true_of(rule)

    if walker.steps > @earliest { walker.go_back_to(bookmark) }
    walker.walk_to(@earliest + (@latest.steps - @earliest) / stretches)
    if has_begun(walker, found) {
      @latest = Milestone { steps: walker.steps, at: walker.ant.at }
    } else {
      @earliest = walker.steps + 1
      if moves_bookmark {
        drop(take bookmark)
        bookmark = walker.bookmark()
      }
    }
  }
}

// This fails if the grid is over its share, so no such grid is ever copied.
fn has_begun(walker: Walker, found: Repeat) -> Bool {
  proved require walker.is_true()
  claim if succeeds { result == found.is_true_of(walker.rule, walker.steps) }

  room = walker.grid.bytes_left()
  verified = repeat.verify(walker.rule, walker.grid, walker.ant, found.period, room)

  spec scene = Scene { rule: walker.rule, grid: walker.grid, start: walker.ant }
  proof if verified is some(same) {
    future.repeat_is_in_history(scene, walker.steps, found.period, same.drift)
  }

  proof if found.is_true_of(walker.rule, walker.steps) {
    future.history_is_in_future(scene, walker.steps, found.period, found.drift)
    future.repeat_has_good_lap(scene, found.period, cell_of(found.drift))
  }

  verified == found
}

// A step that looks the same a period later moves the ant the same way. So if the one before the
// latest did, the repeat would have begun there.
proof fn closed_search_is_exact(search: Search, rule: Rule, found: Repeat) {
  require search.is_true_of(rule, found), search.earliest >= search.latest.steps
  claim search.latest.is_beginning_of(rule, found)

  (steps, drift) = (search.latest.steps, cell_of(found.drift))
  if steps > 0 and history.looks_the_same(rule, steps - 1, steps - 1 + found.period) {
    first = Whole { value: steps }
    prove history.comes_round(rule, first.value, found.period, drift)
  }
}
