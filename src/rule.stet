// Rule tables, and the two ways of writing one.
import scan
import ./history

// A color and a state each fit in a byte, with one value to spare.
pub const max_count = 255

// How many colors or states a rule has.
pub type Count = Int where 1 <= it <= max_count

// `code` is the turn's number in a table that's written out in full, as in Golly and on Wikipedia.
pub table Turn | letter: Str | code: Int | quarters_right: u8 {
  right        | "R"         | 2         | 1
  left         | "L"         | 8         | 3
  straight     | "N"         | 1         | 0
  back         | "U"         | 4         | 2
}

// What the ant does on a cell: it paints it, turns, and takes on this state.
pub data Action { paint: u8, turn: Turn, state: u8 }

// The actions of state 0 come first, in order of the color that's read.
pub data Rule { states: Count, colors: Count, actions: List<Action> }
  where actions.size == states * colors,
    actions.all(action => action.paint < colors and action.state < states)

pub fn Rule.action(self, state: u8, color: u8) -> Action {
  require state < @states, color < @colors
  claim result == history.action_for(self, state, color)

  @actions[Int(state) * @colors + color]
}

// Returns the one-state rule that paints each color with the next, and turns as given.
pub fn Rule.of_turns(turns: [Turn]) -> Rule {
  require 1 <= turns.size <= max_count

  actions = List.filled_by(turns.size, color => {
    Action { paint: u8((color + 1) % turns.size), turn: turns[color], state: 0 }
  })

  Rule { states: 1, colors: turns.size, actions }
}

// Returns the rule as a string of turns if it can be written as one, and otherwise in full.
pub fn Rule.name(self) -> Text {
  if @states == 1 and self == Rule.of_turns(@actions.map(action => action.turn)) {
    return @actions.map(action => action.turn.letter).join("")
  }

  cells = @actions.map(action => braced(["{action.paint}", "{action.turn.code}", "{action.state}"]))
  braced(cells.chunks(@colors).map(row => braced(row)))
}

fn braced(items: [Text]) -> Text { "\{" + items.join(",") + "}" }

pub table Problem | message: Str {
  bad_letter      | "a rule is a string of R, L, N and U, or a table in braces"
  bad_table       | `a table looks like '{{{1,2,0},{0,8,0}}}', and needs those quotes in a shell`
  bad_turn        | "a turn in a table is 1 (none), 2 (right), 4 (U-turn) or 8 (left)"
  uneven          | "each state needs an action for each color"
  unknown_color   | "the table paints a color that it has no action for"
  unknown_state   | "the table goes to a state that it has no actions for"
  too_large       | "a rule can have at most 255 colors and 255 states"
}

// Reads a string of turns such as RL, or a table such as {{{1,2,0},{0,8,0}}}.
pub fn Rule.parse(text: Str) -> Rule {
  if text.trim().starts_with("\{") { parse_table(text) } else { parse_turns(text) }
}

fn parse_turns(text: Str) -> Rule {
  turns = read_turns(text) else fail Problem.bad_letter
  if turns.is_empty() { fail Problem.bad_letter }
  if turns.size > max_count { fail Problem.too_large }
  Rule.of_turns(turns)
}

// Reads any number of turns, in either case, or returns none if a letter isn't one.
pub fn read_turns(text: Str) -> List<Turn>? {
  var turns = List<Turn>()
  for letter in text.trim().upper_ascii().bytes {
    turns.push(try Turn.all.first_where(turn => turn.letter.has(letter)))
  }

  turns
}

fn parse_table(text: Str) -> Rule {
  var scanner = scan.new(text)
  rows = parse_list(edit scanner, (edit row) => {
    parse_list(
      edit row,
      (edit cell) => parse_list(edit cell, (edit number) => parse_number(edit number)),
    )
  })

  if scanner.skip_to_token() is not none { fail Problem.bad_table }

  states = Count.of(rows.size) else fail Problem.too_large
  colors = Count.of(rows[0].size) else fail Problem.too_large
  var actions = List<Action>()
  for row in rows {
    if row.size != colors { fail Problem.uneven }
    for cell in row {
      [paint, code, state] = cell else fail Problem.bad_table
      turn = Turn.all.first_where(turn => turn.code == code) else fail Problem.bad_turn
      if paint >= colors { fail Problem.unknown_color }
      if state >= states { fail Problem.unknown_state }
      actions.push(Action { paint: u8(paint), turn, state: u8(state) })
    }
  }

  Rule { states, colors, actions }
}

// Reads one item or more, between braces.
fn parse_list<T>(
  edit scanner: scan.Scanner,
  parse_item: fn(edit scan.Scanner) -> T fails Problem,
) -> List<T> {
  if not scanner.eat_token("\{") { fail Problem.bad_table }
  var items: List<T> = [parse_item(edit scanner)]
  while scanner.eat_token(",") { items.push(parse_item(edit scanner)) }
  if not scanner.eat_token("}") { fail Problem.bad_table }
  items
}

const digits = ascii_set("0123456789")

fn parse_number(edit scanner: scan.Scanner) -> Int {
  scanner.eat_word(digits).to_int() else fail Problem.bad_table
}
