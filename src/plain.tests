// The plain version that the tests compare with: one step at a time, on a map of cells. It shares
// only the rule's data with the real code.
import ./rule { Rule }

pub data Plain {
  rule: Rule,
  cells: Map<(Int, Int), u8> = Map(),
  x: Int = 0,
  y: Int = 0,
  dx: Int = 0,
  dy: Int = 1,
  state: u8 = 0,
}

pub fn Plain.color(self) -> u8 { @cells.get((@x, @y)) else 0 }

pub fn Plain.walk(edit self, steps: Int) {
  for _ in 0..steps {
    action = @rule.actions[Int(@state) * @rule.colors + @color()]
    @cells[(@x, @y)] = action.paint
    (@dx, @dy) = match action.turn {
      :right => (@dy, -@dx)
      :left => (-@dy, @dx)
      :straight => (@dx, @dy)
      :back => (-@dx, -@dy)
    }

    @x += @dx
    @y += @dy
    @state = action.state
  }
}

// Whether the ant's heading, state and color come round every `period` steps, for this many laps.
pub fn Plain.repeats(take self, period: Int, laps: Int) -> Bool {
  var walking = self, first_lap = List<(Int, Int, u8, u8)>()
  for step in 0..period * laps {
    seen = (walking.dx, walking.dy, walking.state, walking.color())
    if step < period { first_lap.push(seen) }
    if seen != first_lap[step % period] { return false }
    walking.walk(1)
  }

  true
}

// Returns the smallest count such that every step after that many has the same state, heading and
// color as the one a period later. That has to be so from `known` on.
pub fn beginning(rule: Rule, period: Int, known: Int) -> Int {
  var walking = Plain { rule }, seen = List<(Int, Int, u8, u8)>()
  for _ in 0..known + period {
    seen.push((walking.dx, walking.dy, walking.state, walking.color()))
    walking.walk(1)
  }

  var count = known
  while count > 0 and seen[count - 1] == seen[count - 1 + period] { count -= 1 }
  count
}
