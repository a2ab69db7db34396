// Rules for the tests of other modules.
import random
import ./rule { Action, Rule, Turn }

// Between them, these fill and just overflow each width of cell.
pub table Palette | colors: rule.Count {
  one             | 1
  two             | 2
  three           | 3
  four            | 4
  five            | 5
  sixteen         | 16
  seventeen       | 17
  most            | 255
}

// Generated tables would nearly all be tiny or invalid, so tests generate one of these.
pub data Recipe { palette: Palette, states: FewStates, all_turns: Bool, seed: u32 }

pub type FewStates = Int where 1 <= it <= 3

pub fn Recipe.rule(self) -> Rule {
  var rng = random.new(@seed)
  colors = @palette.colors
  actions = List.filled_by(@states * colors, _ => Action {
    paint: u8(rng.below(colors)),
    turn: Turn.all[rng.below(if @all_turns { 4 } else { 2 })],
    state: u8(rng.below(@states)),
  })

  Rule { states: @states, colors, actions }
}
