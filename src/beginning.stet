// Finds the step at which a repeat began.
//
// A repeat can be verified at that step and at every later one, and at none before. So the ant is
// walked again from the start, and is stopped here and there to be asked.
import ./ant { Point }
import ./grid { OutOfMemory }
import ./repeat { Repeat }
import ./rule { Rule }
import ./walker { Walker }

// A count of steps, and where the ant is after them.
pub data Milestone { steps: Int, at: Point }

// With a bookmark, an ant that has gone too far only loses its last stretch, so each stretch is
// half of what's in doubt. Without one it has to start again, so it goes in many short stretches.
const stretches_with_bookmark = 2
const stretches_without = 256

// Returns where a repeat began, given where it was proved, or none if that takes more than `bytes`
// for grids and laps.
pub fn find(rule: Rule, found: Repeat, proved: Milestone, bytes: Int) -> Milestone? {
  var search = Search { earliest: 0, latest: proved }

  // A bookmark may be as large as the grid.
  search.narrow(rule, found, bytes / 2, moves_bookmark: true) catch OutOfMemory(_) {
    search.narrow(rule, found, bytes, moves_bookmark: false) catch OutOfMemory(_) { return none }
  }

  search.latest
}

// The repeat began at one of these, or between them.
type Search { earliest: Int, latest: Milestone }

// Goes on until the two meet. The grid and a lap have `bytes` between them.
fn Search.narrow(edit self, rule: Rule, found: Repeat, bytes: Int, moves_bookmark: Bool) {
  stretches = if moves_bookmark { stretches_with_bookmark } else { stretches_without }
  var walker = Walker.new(rule, bytes)
  var bookmark = walker.bookmark()
  while @earliest < @latest.steps {
    if walker.steps > @earliest { walker.go_back_to(bookmark) }
    walker.walk_to(@earliest + (@latest.steps - @earliest) / stretches)
    if has_begun(walker, found) {
      @latest = Milestone { steps: walker.steps, at: walker.ant.at }
    } else {
      @earliest = walker.steps + 1
      if moves_bookmark {
        drop(take bookmark)
        bookmark = walker.bookmark()
      }
    }
  }
}

// This fails if the grid is over its share, so no such grid is ever copied.
fn has_begun(walker: Walker, found: Repeat) -> Bool {
  room = walker.grid.bytes_left()
  repeat.verify(walker.rule, walker.grid, walker.ant, found.period, room) is not none
}
