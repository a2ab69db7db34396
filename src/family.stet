// The families of rules that a survey goes through, with one rule for each pair of mirror images.
import ./rule { Action, Count, Rule, Turn }

// With no `states`, the family is the strings of turns that begin with `prefix`. Otherwise it's
// every full table.
pub data Family { colors: Count, states: Count?, has_all_turns: Bool, prefix: List<Turn> = [] }
  where prefix.size <= colors,
    states is none or prefix.is_empty(),
    has_all_turns or prefix.all(turn => turn is :right | :left)

// Each message reads on from the name of the option.
pub table BadPrefix | message: Str {
  has_states        | "is only for strings of turns, so it can't be used with --states"
  bad_letter        | "can only have the letters R, L, N and U"
  empty             | "can't be empty"
  too_long          | "can't be longer than --colors"
  needs_all_turns   | "can only have N or U with --all-turns"
}

// Returns the family with these turns as its prefix.
pub fn Family.starting_with(self, text: Str) -> Family {
  if @states is not none { fail BadPrefix.has_states }
  prefix = rule.read_turns(text) else fail BadPrefix.bad_letter
  if prefix.is_empty() { fail BadPrefix.empty }
  if prefix.size > @colors { fail BadPrefix.too_long }
  if not @has_all_turns and prefix.any(turn => turn is :straight | :back) {
    fail BadPrefix.needs_all_turns
  }

  Family { ..self, prefix }
}

// Whether the rule is one of the family, listed or not.
spec fn Family.has(self, rule: Rule) -> Bool {
  rule.colors == @colors and rule.states == (@states else 1) and every i, action in rule.actions {
    (@has_all_turns or action.turn is :right | :left)
      and (@states is not none or action.paint == (i + 1) % @colors)
      and (i >= @prefix.size or action.turn == @prefix[i])
  }
}

spec fn Family.lists(self, rule: Rule) -> Bool { @has(rule) and @is_listed(rule) }

// Calls `visit` with each rule that's listed, until it fails. They're counted off like an odometer,
// with a wheel for each action, so a family of any size can at least be started on. The prefix's
// wheels are fixed, so no time goes on the strings that begin otherwise.
pub fn Family.each_rule<E>(self, visit: fn(Rule) fails E) {
  // No rule is listed twice.
  claim before list(rule, _) { not list(rule) called }
  claim before list(rule, _) { @lists(rule) }
  claim if succeeds {
    every rule: Rule { list(rule) called == @lists(rule) }
  }

  // No string is listed that doesn't begin with the prefix.
  claim before list(rule, _) {
    every i, turn in @prefix { rule.actions.get(i)?.turn == turn }
  }

  choices = @choices()
  var wheels = @prefix.map(turn => Int(turn))
  wheels.grow_to((@states else 1) * @colors, 0)
  loop {
    invariant every rule: Rule {
      list(rule) called == (@lists(rule) and is_before(@setting_of(rule), wheels))
    }

    rule = @rule(wheels)
    prove every other: Rule {
      if @has(other) {
        @is_setting(@setting_of(other)) and (@setting_of(other) == wheels) == (other == rule)
      }
    } by {
      if @has(other) { settings_differ(self, other, rule) }
    }

    if @is_listed(rule) { list(rule, visit) }
    if not turn_on(edit wheels, choices, @prefix.size) { return }
  }
}

// The claims can name this, as they can't a closure.
fn list<E>(rule: Rule, visit: fn(Rule) fails E) { visit(rule) }

// Goes on to the next setting that leaves the first `fixed` wheels alone, or returns false if this
// was the last.
fn turn_on(edit wheels: List<Int>, choices: Int, fixed: Size) -> Bool {
  spec last = old wheels
  proved require is_in_range(last, choices), fixed <= last.size
  claim wheels.size == last.size and is_in_range(wheels, choices)
  claim start_alike(wheels, last, fixed)
  claim every other: List<Int> {
    if other.size == last.size and is_in_range(other, choices) and start_alike(other, last, fixed) {
      (is_before(other, last) or other == last) == (not result or is_before(other, wheels))
    }
  }

  turning = wheels.find_last_where(wheel => wheel < choices - 1) else return false
  if turning < fixed { return false }
  wheels[turning] += 1
  wheels[turning + 1..].fill(0)
  true
}

fn Family.turn_count(self) -> Int {
  if @has_all_turns { 4 } else { 2 }
}

// How many ways each wheel can be set.
fn Family.choices(self) -> Int {
  @turn_count() * (if @states is some(states) { states * @colors } else { 1 })
}

fn Family.rule(self, wheels: [Int]) -> Rule {
  proved require @is_setting(wheels)
  claim @has(result) and @setting_of(result) == wheels

  states = @states else return Rule.of_turns(wheels.map(wheel => Turn.all[wheel]))
  turns = @turn_count()
  actions = wheels.map(wheel => Action {
    paint: u8(wheel / states / turns),
    turn: Turn.all[wheel / states % turns],
    state: u8(wheel % states),
  })

  Rule { states, colors: @colors, actions }
}

// Of a rule and its mirror image, we list the one whose first turn to either side is to the right.
// But if that turn is in the prefix, the mirror image isn't in the family to stand for the rule.
fn Family.is_listed(self, rule: Rule) -> Bool {
  first = rule.actions.find_where(action => action.turn is :right | :left) else return true
  first < @prefix.size or rule.actions[first].turn == :right
}

// A rule or its mirror image is listed, and never both, unless they're the same rule.
pub proof fn mirror_images_are_listed_once(family: Family, a: Rule, b: Rule) {
  require are_mirror_images(a, b)

  claim if family.has(a) { family.lists(a) or family.lists(b) }
  claim if family.lists(a) and family.lists(b) { a == b }

  // Only an R or an L in the prefix parts a rule from its mirror image, and then all are listed.
  claim if family.prefix.any(turn => turn is :right | :left) {
    family.lists(a) == family.has(a)
  } else {
    family.has(a) == family.has(b)
  }
}

spec fn are_mirror_images(a: Rule, b: Rule) -> Bool {
  a.states == b.states
    and a.colors == b.colors
    and a.actions.size == b.actions.size
    and every i in 0..a.actions.size {
      b.actions[i] == Action { ..a.actions[i], turn: mirrored(a.actions[i].turn) }
    }
}

spec fn mirrored(turn: Turn) -> Turn {
  match turn {
    :right => :left
    :left => :right
    :straight | :back => turn
  }
}

spec fn is_in_range(wheels: [Int], choices: Int) -> Bool {
  every wheel in wheels { 0 <= wheel < choices }
}

spec fn Family.is_setting(self, wheels: [Int]) -> Bool {
  wheels.size == (@states else 1) * @colors
    and is_in_range(wheels, @choices())
    and every i, turn in @prefix { wheels[i] == Int(turn) }
}

spec fn Family.setting_of(self, rule: Rule) -> [Int] {
  rule.actions.map(action => @wheel_of(action))
}

spec fn Family.wheel_of(self, action: Action) -> Int {
  states = @states else return Int(action.turn)
  (action.paint * @turn_count() + Int(action.turn)) * states + action.state
}

// Whether the odometer shows one setting before the other.
spec fn is_before(a: [Int], b: [Int]) -> Bool {
  any k in 0..min(a.size, b.size) {
    a[k] < b[k] and every i in 0..k { a[i] == b[i] }
  }
}

spec fn start_alike(a: [Int], b: [Int], count: Int) -> Bool {
  count <= min(a.size, b.size) and every i in 0..count { a[i] == b[i] }
}

proof fn settings_differ(family: Family, a: Rule, b: Rule) {
  require family.has(a), family.has(b)
  claim family.is_setting(family.setting_of(a))
  claim (family.setting_of(a) == family.setting_of(b)) == (a == b)
}
