// The families of rules that a survey goes through, with one rule for each pair of mirror images.
import ./rule { Action, Count, Rule, Turn }

// With no `states`, the family is the strings of turns. Otherwise it's every full table.
pub data Family { colors: Count, states: Count?, has_all_turns: Bool }

// Whether the rule is one of the family, listed or not.
spec fn Family.has(self, rule: Rule) -> Bool {
  rule.colors == @colors and rule.states == (@states else 1) and every i, action in rule.actions {
    (@has_all_turns or action.turn is :right | :left)
      and (@states is not none or action.paint == (i + 1) % @colors)
  }
}

// Calls `visit` with each rule that's listed, until it fails. They're counted off like an odometer,
// with a wheel for each action, so a family of any size can at least be started on.
pub fn Family.each_rule<E>(self, visit: fn(Rule) fails E) {
  // No rule is listed twice.
  claim before list(rule, _) { not list(rule) called }
  claim before list(rule, _) { @has(rule) and is_listed(rule) }
  claim if succeeds {
    every rule: Rule { list(rule) called == (@has(rule) and is_listed(rule)) }
  }

  choices = @choices()
  var wheels = List.filled((@states else 1) * @colors, 0)
  loop {
    invariant every rule: Rule {
      list(rule) called == (@has(rule) and is_listed(rule) and is_before(@setting_of(rule), wheels))
    }

    rule = @rule(wheels)
    prove every other: Rule {
      if @has(other) {
        @is_setting(@setting_of(other)) and (@setting_of(other) == wheels) == (other == rule)
      }
    } by {
      if @has(other) { settings_differ(self, other, rule) }
    }

    if is_listed(rule) { list(rule, visit) }
    if not turn_on(edit wheels, choices) { return }
  }
}

// The claims can name this, as they can't a closure.
fn list<E>(rule: Rule, visit: fn(Rule) fails E) { visit(rule) }

// Goes on to the next setting, or returns false if this was the last.
fn turn_on(edit wheels: List<Int>, choices: Int) -> Bool {
  spec last = old wheels
  proved require is_in_range(last, choices)
  claim wheels.size == last.size and is_in_range(wheels, choices)
  claim every other: List<Int> {
    if other.size == last.size and is_in_range(other, choices) {
      (is_before(other, last) or other == last) == (not result or is_before(other, wheels))
    }
  }

  turning = wheels.find_last_where(wheel => wheel < choices - 1) else return false
  wheels[turning] += 1
  wheels[turning + 1..].fill(0)
  true
}

fn Family.turn_count(self) -> Int {
  if @has_all_turns { 4 } else { 2 }
}

// How many ways each wheel can be set.
fn Family.choices(self) -> Int {
  @turn_count() * (if @states is some(states) { states * @colors } else { 1 })
}

fn Family.rule(self, wheels: [Int]) -> Rule {
  proved require @is_setting(wheels)
  claim @has(result) and @setting_of(result) == wheels

  states = @states else return Rule.of_turns(wheels.map(wheel => Turn.all[wheel]))
  turns = @turn_count()
  actions = wheels.map(wheel => Action {
    paint: u8(wheel / states / turns),
    turn: Turn.all[wheel / states % turns],
    state: u8(wheel % states),
  })

  Rule { states, colors: @colors, actions }
}

// Of a rule and its mirror image, we list the one whose first turn to either side is to the right.
fn is_listed(rule: Rule) -> Bool {
  first = rule.actions.find_where(action => action.turn is :right | :left) else return true
  rule.actions[first].turn == :right
}

// A rule or its mirror image is listed, and never both, unless they're the same rule.
pub proof fn mirror_images_are_listed_once(family: Family, a: Rule, b: Rule) {
  require are_mirror_images(a, b)

  claim family.has(a) == family.has(b)
  claim is_listed(a) or is_listed(b)
  claim if is_listed(a) and is_listed(b) { a == b }
}

spec fn are_mirror_images(a: Rule, b: Rule) -> Bool {
  a.states == b.states
    and a.colors == b.colors
    and a.actions.size == b.actions.size
    and every i in 0..a.actions.size {
      b.actions[i] == Action { ..a.actions[i], turn: mirrored(a.actions[i].turn) }
    }
}

spec fn mirrored(turn: Turn) -> Turn {
  match turn {
    :right => :left
    :left => :right
    :straight | :back => turn
  }
}

spec fn is_in_range(wheels: [Int], choices: Int) -> Bool {
  every wheel in wheels { 0 <= wheel < choices }
}

spec fn Family.is_setting(self, wheels: [Int]) -> Bool {
  wheels.size == (@states else 1) * @colors and is_in_range(wheels, @choices())
}

spec fn Family.setting_of(self, rule: Rule) -> [Int] {
  rule.actions.map(action => @wheel_of(action))
}

spec fn Family.wheel_of(self, action: Action) -> Int {
  states = @states else return Int(action.turn)
  (action.paint * @turn_count() + Int(action.turn)) * states + action.state
}

// Whether the odometer shows one setting before the other.
spec fn is_before(a: [Int], b: [Int]) -> Bool {
  any k in 0..min(a.size, b.size) {
    a[k] < b[k] and every i in 0..k { a[i] == b[i] }
  }
}

proof fn settings_differ(family: Family, a: Rule, b: Rule) {
  require family.has(a), family.has(b)
  claim family.is_setting(family.setting_of(a))
  claim (family.setting_of(a) == family.setting_of(b)) == (a == b)
}
