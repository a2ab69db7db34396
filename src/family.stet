// The families of rules that a survey goes through, with one rule for each pair of mirror images.
import ./rule { Action, Count, Rule, Turn }

// With no `states`, the family is the strings of turns. Otherwise it's every full table.
pub data Family { colors: Count, states: Count?, has_all_turns: Bool }

// Calls `visit` with each rule that's listed. They're counted off like an odometer, with a wheel
// for each action, so a family of any size can at least be started on.
pub fn Family.each_rule(self, visit: fn(Rule)) {
  turns = if @has_all_turns { Turn.all[..] } else { Turn.all[..2] }
  choices = turns.size * (if @states is some(states) { states * @colors } else { 1 })
  var wheels = List.filled((@states else 1) * @colors, 0)
  loop {
    rule = @rule(wheels, turns)
    if is_listed(rule) { visit(rule) }

    turning = wheels.find_last_where(wheel => wheel < choices - 1) else return
    wheels[turning] += 1
    wheels[turning + 1..].fill(0)
  }
}

fn Family.rule(self, wheels: [Int], turns: [Turn]) -> Rule {
  states = @states else return Rule.of_turns(wheels.map(wheel => turns[wheel]))
  actions = wheels.map(wheel => Action {
    paint: u8(wheel / states / turns.size),
    turn: turns[wheel / states % turns.size],
    state: u8(wheel % states),
  })

  Rule { states, colors: @colors, actions }
}

// Of a rule and its mirror image, we list the one whose first turn to either side is to the right.
fn is_listed(rule: Rule) -> Bool {
  first = rule.actions.find_where(action => action.turn is :right | :left) else return true
  rule.actions[first].turn == :right
}

// A rule or its mirror image is listed, and never both, unless they're the same rule.
pub proof fn mirror_images_are_listed_once(a: Rule, b: Rule) {
  require are_mirror_images(a, b)

  claim is_listed(a) or is_listed(b)
  claim if is_listed(a) and is_listed(b) { a == b }
}

spec fn are_mirror_images(a: Rule, b: Rule) -> Bool {
  a.states == b.states
    and a.colors == b.colors
    and a.actions.size == b.actions.size
    and every i in 0..a.actions.size {
      b.actions[i] == Action { ..a.actions[i], turn: mirrored(a.actions[i].turn) }
    }
}

spec fn mirrored(turn: Turn) -> Turn {
  match turn {
    :right => :left
    :left => :right
    :straight | :back => turn
  }
}
