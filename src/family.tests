import ./plain { Plain }
import ./samples { Recipe }

fn names(family: Family) -> List<Text> {
  var found = List<Text>()
  family.each_rule(rule => found.push(rule.name()))
  found
}

fn mirror(rule: Rule) -> Rule {
  var actions = rule.actions
  for edit action in actions {
    if action.turn == :right {
      action.turn = :left
    } else if action.turn == :left {
      action.turn = :right
    }
  }

  Rule { ..rule, actions }
}

test "the strings of turns" {
  expect names(Family { colors: 3, states: none, has_all_turns: false })
    == ["RRR", "RRL", "RLR", "RLL"]
  expect names(Family { colors: 2, states: none, has_all_turns: true }).join(" ")
    == "RR RL RN RU NR NN NU UR UN UU"
}

// If the rules and their mirror images are as many as the whole family, then none is left out.
test "a family has each rule or its mirror image, once" {
  (colors, states, has_all_turns, size) = each<(Count, Count?, Bool, Int)>(
    (9, none, false, 512),
    (5, none, true, 1024),
    (2, some(2), false, 8.pow(4)),
    (3, some(1), true, 12.pow(3)),
    (1, some(3), true, 12.pow(3)),
  )

  var covered = Set<Text>()
  Family { colors, states, has_all_turns }.each_rule(rule => {
    expect rule.colors == colors and rule.states == (states else 1)
    expect has_all_turns or rule.actions.all(action => action.turn is :right | :left)
    expect not covered.has(rule.name())
    covered.add(rule.name())
    covered.add(mirror(rule).name())
  })

  expect covered.size == size
}

test "the rule that's left out only draws the same picture in a mirror" (recipe: Recipe) {
  var plain = Plain { rule: recipe.rule() }, mirrored = Plain { rule: mirror(recipe.rule()) }
  plain.walk(300)
  mirrored.walk(300)
  expect plain.cells.size == mirrored.cells.size
  for (x, y), color in plain.cells { expect mirrored.cells.get((-x, y)) == color }
}
