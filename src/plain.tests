// The plain version that the tests compare with: one step at a time, on a map of cells. It shares
// only the rule's data with the real code.
import ./rule { Rule }

pub data Plain {
  rule: Rule,
  cells: Map<(Int, Int), u8> = Map(),
  x: Int = 0,
  y: Int = 0,
  dx: Int = 0,
  dy: Int = 1,
  state: u8 = 0,
}

pub fn Plain.color(self) -> u8 { @cells.get((@x, @y)) else 0 }

pub fn Plain.walk(edit self, steps: Int) {
  for _ in 0..steps {
    action = @rule.actions[Int(@state) * @rule.colors + @color()]
    @cells[(@x, @y)] = action.paint
    (@dx, @dy) = match action.turn {
      :right => (@dy, -@dx)
      :left => (-@dy, @dx)
      :straight => (@dx, @dy)
      :back => (-@dx, -@dy)
    }

    @x += @dx
    @y += @dy
    @state = action.state
  }
}

// Whether the ant's heading, state and color come round every `period` steps, for this many laps.
pub fn Plain.repeats(take self, period: Int, laps: Int) -> Bool {
  var walking = self, first_lap = List<(Int, Int, u8, u8)>()
  for step in 0..period * laps {
    seen = (walking.dx, walking.dy, walking.state, walking.color())
    if step < period { first_lap.push(seen) }
    if seen != first_lap[step % period] { return false }
    walking.walk(1)
  }

  true
}
