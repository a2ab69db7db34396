// Puts the results into words.
import ./ant { Point }
import ./census { Census }
import ./sighting { Sighting }
import ./study { Fate }

// Describes one ant in full.
pub fn entry(sighting: Sighting, census: Census) -> Text {
  Sighting { rule, fate, longest_period, steps, recalled_steps, ant: last, .. } = sighting
  bounds = census.bounds
  state = if rule.states > 1 { ", in state {last.state}" } else { "" }
  began = if fate is :repeats(_) { "\nbegan    {beginning_text(sighting)}" } else { "" }
  """
    rule     {rule.name()}
    fate     {fate_text(fate, longest_period)}{began}
    steps    {steps.with_commas()} ({percent(recalled_steps, steps)}% looked up)
    ant      at {point_text(last.at)}, facing {last.heading}{state}
    painted  {census.painted.with_noun("cell")}, from {point_text(bounds.low)} to {point_text(bounds.high)}
    """
}

pub fn heading() -> Text {
  named(columns("fate", "period", "drift", "began", "steps"), "rule")
}

// Describes one ant in a line of a survey.
pub fn row(sighting: Sighting) -> Text { named(figures(sighting), sighting.rule.name()) }

// The rule comes last, as it's the one column that can be of any width.
pub fn named(other_columns: Str, rule: Str) -> Text { "{other_columns}  {rule}" }

// Returns all of a row but its rule.
pub fn figures(sighting: Sighting) -> Text {
  (period, drift, began) = if sighting.fate is :repeats(found) {
    step = if sighting.beginning is some(first) { "{first.steps}" } else { "?" }
    ("{found.period}", "{found.drift.x},{found.drift.y}", step)
  } else {
    ("-", "-", "-")
  }

  columns(label(sighting.fate), period, drift, began, "{sighting.steps}")
}

fn columns(fate: Str, period: Str, drift: Str, began: Str, steps: Str) -> Text {
  "{fate.pad_end(9)} {period.pad_start(7)} {drift.pad_start(9)} {began.pad_start(11)} {steps.pad_start(11)}"
}

// Names an ant that might have been ranked, if memory hadn't run out.
pub fn why_unranked(sighting: Sighting) -> Text? {
  if sighting.fate is :out_of_memory {
    return "{sighting.rule.name()} is too-big, and isn't ranked"
  }

  if not sighting.lacks_beginning() { return none }
  "{sighting.rule.name()} isn't ranked, as memory ran out before its beginning was found"
}

// `counts` has the number of tables with each label.
pub fn summary(counts: Map<Text, Int>) -> Text {
  parts = counts.keys().sorted().map(name => "{counts[name].with_commas()} {name}")
  "{counts.values().sum().with_noun("table")}: {parts.join(", ")}"
}

// Follows the summary of a survey that has a guess.
pub fn caveat(longest_period: Int) -> Text {
  "periods over {longest_period.with_commas()} weren't looked for"
}

pub fn label(fate: Fate) -> Text {
  match fate {
    :repeats(found) => if found.drift == ant.origin { "loop" } else { "highway" }
    :open(shape) => "{shape}?"
    :out_of_memory => "too-big"
  }
}

fn fate_text(fate: Fate, longest_period: Int) -> Text {
  match fate {
    :repeats(found) if found.drift == ant.origin => "loop, with period {found.period.with_commas()}"
    :repeats(found) =>
      "highway, with period {found.period.with_commas()} and drift {point_text(found.drift)}"
    :open(shape) =>
      "{shape}? This is a guess, as no period up to {longest_period.with_commas()} was found"
    :out_of_memory => "unknown, as memory ran out"
  }
}

fn beginning_text(sighting: Sighting) -> Text {
  began = sighting.beginning else return "unknown, as memory ran out"
  "step {began.steps.with_commas()}, at {point_text(began.at)}"
}

fn point_text(point: Point) -> Text { "({point.x}, {point.y})" }

fn percent(part: Int, whole: Int) -> Int {
  if whole == 0 { 0 } else { part * 100 / whole }
}
