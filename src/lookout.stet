// Rides with the ant, notes its track now and then, and says when it's time to stop.
import ./ant { Point }
import ./patch { Hop }
import ./shape { Track }

// A note is taken after the first jump or stroll that ends at `next_note` or later. The ant stops
// at one if it's old enough or far enough out, and never goes past `last_step`.
pub data Lookout {
  last_step: Int,
  due_age: Int,
  due_distance: Int,
  next_note: Int,
  track: Track = Track.new(),
}

// Returns a lookout that takes no notes before `due_age`.
pub fn Lookout.until(due_age: Int, last_step: Int) -> Lookout {
  Lookout { last_step, due_age, due_distance: Int.max_value(), next_note: due_age }
}

pub inline fn Lookout.set_out(edit self, at: Point, steps: Int) {
  @next_note = min(steps + shape.steps_between_notes(at), @last_step)
}

// Tells the lookout where a jump or a stroll has ended. Returns whether the ant is to stop there.
pub inline fn Lookout.stops_at(edit self, at: Point, steps: Int) -> Bool {
  if steps < @next_note { return false }
  @track.note(at)
  @set_out(at, steps)
  steps >= @due_age or at.distance() >= @due_distance or steps >= @last_step
}

// Takes the notes that fall due on a run of hops, unless one of them would stop the ant.
pub fn Lookout.lets_pass(edit self, start: Point, first_step: Int, hops: [Hop]) -> Bool {
  var ahead = self, at = start, steps = first_step
  for hop in hops {
    at = hop.from(at)
    steps += hop.steps
    if ahead.stops_at(at, steps) { return false }
  }

  self = ahead
  true
}
