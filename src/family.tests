import ./plain { Plain }
import ./samples { Recipe }

fn names(family: Family) -> List<Text> {
  var found = List<Text>()
  family.each_rule(rule => found.push(rule.name()))
  found
}

fn mirror(rule: Rule) -> Rule {
  var actions = rule.actions
  for edit action in actions {
    if action.turn == :right {
      action.turn = :left
    } else if action.turn == :left {
      action.turn = :right
    }
  }

  Rule { ..rule, actions }
}

test "the strings of turns" {
  expect names(Family { colors: 3, states: none, has_all_turns: false })
    == ["RRR", "RRL", "RLR", "RLL"]
  expect names(Family { colors: 2, states: none, has_all_turns: true }).join(" ")
    == "RR RL RN RU NR NN NU UR UN UU"
}

fn names_from(prefix: List<Turn>, colors: Count, has_all_turns: Bool) -> List<Text> {
  names(Family { colors, states: none, has_all_turns, prefix })
}

test "a prefix with an R or an L lists every string that begins with it" {
  expect names_from([:right, :left], 4, false) == ["RLRR", "RLRL", "RLLR", "RLLL"]
  expect names_from([:left], 3, false) == ["LRR", "LRL", "LLR", "LLL"]
  expect names_from([:back, :left], 3, true) == ["ULR", "ULL", "ULN", "ULU"]
  expect names_from([:left, :right], 2, each(false, true)) == ["LR"]
}

test "a prefix with neither still lists mirror images once" {
  expect names_from([:straight], 3, true).join(" ") == "NRR NRL NRN NRU NNR NNN NNU NUR NUN NUU"
  expect names_from([:back, :back], 2, true) == ["UU"]
}

test "no time goes on the strings before a prefix, or after it" {
  turn = each(Turn.right, Turn.left)
  start = turn.letter.repeat(254)
  expect names_from(List.filled(254, turn), 255, false) == ["{start}R", "{start}L"]
}

// Returns every string of this size, in the order of `letters`.
fn all_strings(letters: Str, size: Int) -> List<Text> {
  if size == 0 { return [""] }
  all_strings(letters, size - 1).flat_map(start => letters.char_list().map(last => "{start}{last}"))
}

test "each prefix lists what sifting all the strings would" {
  letters = each("RL", "RLNU")
  for start in all_strings(letters, each(1..=4)) {
    var expected = List<Text>()
    for name in all_strings(letters, 4) {
      if name.starts_with(start) and not expected.has(mirror(Rule.parse(name)).name()) {
        expected.push(name)
      }
    }

    prefix = Rule.parse(start).actions.map(action => action.turn)
    expect names_from(prefix, 4, letters == "RLNU") == expected
  }
}

// If the rules and their mirror images are as many as the whole family, then none is left out.
test "a family has each rule or its mirror image, once" {
  (colors, states, has_all_turns, size) = each<(Count, Count?, Bool, Int)>(
    (9, none, false, 512),
    (5, none, true, 1024),
    (2, some(2), false, 8.pow(4)),
    (3, some(1), true, 12.pow(3)),
    (1, some(3), true, 12.pow(3)),
  )

  var covered = Set<Text>()
  Family { colors, states, has_all_turns }.each_rule(rule => {
    expect rule.colors == colors and rule.states == (states else 1)
    expect has_all_turns or rule.actions.all(action => action.turn is :right | :left)
    expect not covered.has(rule.name())
    covered.add(rule.name())
    covered.add(mirror(rule).name())
  })

  expect covered.size == size
}

test "the rule that's left out only draws the same picture in a mirror" (recipe: Recipe) {
  var plain = Plain { rule: recipe.rule() }, mirrored = Plain { rule: mirror(recipe.rule()) }
  plain.walk(300)
  mirrored.walk(300)
  expect plain.cells.size == mirrored.cells.size
  for (x, y), color in plain.cells { expect mirrored.cells.get((-x, y)) == color }
}
