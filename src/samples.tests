// Rules for the tests of other modules.
import random
import ./budget { Budget }
import ./rule { Action, Rule, Turn }

// Between them, these fill and just overflow each width of cell.
pub table Palette | colors: rule.Count {
  one             | 1
  two             | 2
  three           | 3
  four            | 4
  five            | 5
  sixteen         | 16
  seventeen       | 17
  most            | 255
}

// Generated tables would nearly all be tiny or invalid, so tests generate one of these.
pub data Recipe { palette: Palette, states: FewStates, all_turns: Bool, seed: u32 }

pub type FewStates = Int where 1 <= it <= 3

pub fn Recipe.rule(self) -> Rule {
  var rng = random.new(@seed)
  colors = @palette.colors
  actions = List.filled_by(@states * colors, _ => Action {
    paint: u8(rng.below(colors)),
    turn: Turn.all[rng.below(if @all_turns { 4 } else { 2 })],
    state: u8(rng.below(@states)),
  })

  Rule { states: @states, colors, actions }
}

// This ant draws a line, and works out each new cell from the seven before it. Hardly any two of
// its pages are alike, and it makes one every 240 steps, so it soon fills any memory.
pub fn scribbler() -> Rule {
  (reach, values) = (7, 17)
  var actions = List<Action>()
  for state in 0..reach + values {
    for color in 0..=values {
      (paint, turn, next): (Int, Turn, Int) = if state < reach - 1 {
        (max(color, 1), :straight, state + 1)
      } else if state < reach {
        (max(color, 1), :back, reach + color % values)
      } else if color > 0 {
        (color, :straight, reach + (3 * (state - reach) + color) % values)
      } else {
        (state - reach + 1, :back, 0)
      }

      actions.push(Action { paint: u8(paint), turn, state: u8(next) })
    }
  }

  Rule { states: reach + values, colors: values + 1, actions }
}

// This one scribbles for 3.5 million steps, which all but fill the grid's share of 32M. It then
// reads these six colors in a row for the first time, and goes round in a loop.
pub fn tiring_scribbler() -> Rule {
  signal: [u8; 6] = [17, 6, 1, 8, 14, 15]
  Rule { states, colors, actions } = scribbler()

  // Each added state is a twin of one of the first, for an ant that has read so much of the signal.
  var longer = copy actions, state = 0
  for count, color in signal {
    longer[state * colors + color].state = u8(states + count)
    state = states + count
    if count + 1 < signal.size {
      longer.extend(actions[(count + 1) * colors..(count + 2) * colors])
    }
  }

  for color in 0..colors {
    longer.push(Action { paint: u8(color), turn: :right, state: u8(state) })
  }

  Rule { states: states + signal.size, colors, actions: longer }
}

// A grid of few pages may go over its share. So within this RR is proved to loop, and then there's
// no room to find when it began.
pub const no_room_to_search = Budget { max_period: 8, grid_bytes: 2560, watch_bytes: 420 }
