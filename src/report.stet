// Puts the results, and whatever goes wrong, into words.
import io
import system
import ./amounts { Memory, Period }
import ./ant { Point }
import ./budget
import ./census { Census }
import ./family { BadPrefix }
import ./picture { Picture }
import ./sighting { Sighting }
import ./study { Fate }

// ---- Results ----

// Describes one ant in full.
pub fn entry(sighting: Sighting, census: Census) -> Text {
  Sighting { rule, fate, longest_period, steps, recalled_steps, ant: last, .. } = sighting
  bounds = census.bounds
  state = if rule.states > 1 { ", in state {last.state}" } else { "" }
  began = if fate is :repeats(_) { "\nbegan    {beginning_text(sighting)}" } else { "" }
  """
    rule     {rule.name()}
    fate     {fate_text(fate, longest_period)}{began}
    steps    {steps.with_commas()} ({percent(recalled_steps, steps)}% looked up)
    ant      at {point_text(last.at)}, facing {last.heading}{state}
    painted  {census.painted.with_noun("cell")}, from {point_text(bounds.low)} to {point_text(bounds.high)}
    """
}

// Follows a run's entry.
pub fn scaled(drawing: Picture, in_color: Bool) -> Text {
  "scale    1:{drawing.scale}\n\n{drawing.text(in_color)}"
}

pub fn heading() -> Text {
  named(columns("fate", "period", "drift", "began", "steps"), "rule")
}

// Describes one ant in a line of a survey.
pub fn row(sighting: Sighting) -> Text { named(figures(sighting), sighting.rule.name()) }

// The rule comes last, as it's the one column that can be of any width.
pub fn named(other_columns: Str, rule: Str) -> Text { "{other_columns}  {rule}" }

// Returns all of a row but its rule.
pub fn figures(sighting: Sighting) -> Text {
  (period, drift, began) = if sighting.fate is :repeats(found) {
    step = if sighting.beginning is some(first) { "{first.steps}" } else { "?" }
    ("{found.period}", "{found.drift.x},{found.drift.y}", step)
  } else {
    ("-", "-", "-")
  }

  columns(label(sighting.fate), period, drift, began, "{sighting.steps}")
}

fn columns(fate: Str, period: Str, drift: Str, began: Str, steps: Str) -> Text {
  "{fate.pad_end(9)} {period.pad_start(7)} {drift.pad_start(9)} {began.pad_start(11)} {steps.pad_start(11)}"
}

// `counts` has the number of tables with each label.
pub fn summary(counts: Map<Text, Int>) -> Text {
  parts = counts.keys().sorted().map(name => "{counts[name].with_commas()} {name}")
  "{counts.values().sum().with_noun("table")}: {parts.join(", ")}"
}

// Follows the summary of a survey that has a guess.
pub fn caveat(longest_period: Int) -> Text {
  "periods over {longest_period.with_commas()} weren't looked for"
}

pub fn label(fate: Fate) -> Text {
  match fate {
    :repeats(found) => if found.drift == ant.origin { "loop" } else { "highway" }
    :open(shape) => "{shape}?"
    :out_of_memory => "too-big"
  }
}

fn fate_text(fate: Fate, longest_period: Int) -> Text {
  match fate {
    :repeats(found) if found.drift == ant.origin => "loop, with period {found.period.with_commas()}"
    :repeats(found) =>
      "highway, with period {found.period.with_commas()} and drift {point_text(found.drift)}"
    :open(shape) =>
      "{shape}? This is a guess, as no period up to {longest_period.with_commas()} was found"
    :out_of_memory => "unknown, as memory ran out"
  }
}

fn beginning_text(sighting: Sighting) -> Text {
  began = sighting.beginning else return "unknown, as memory ran out"
  "step {began.steps.with_commas()}, at {point_text(began.at)}"
}

fn point_text(point: Point) -> Text { "({point.x}, {point.y})" }

fn percent(part: Int, whole: Int) -> Int {
  if whole == 0 { 0 } else { part * 100 / whole }
}

// ---- Complaints ----

pub fn complaint(message: Str) -> LogLine { "ants: {system.unquoted_line(message)}" }

pub fn bad_prefix(problem: BadPrefix) -> LogLine { complaint("--starts-with {problem.message}") }

// Says why the budget doesn't allow this period.
pub fn bad_period(max_period: Period) -> LogLine {
  if max_period.length < 1 { return complaint("--max-period must be at least 1") }

  factor = budget.bytes_per_period.with_commas()
  megabytes = max_period.length.ceil_div((1 << 20) / budget.bytes_per_period)
  complaint(
    "--max-period {max_period} needs --memory of at least {factor} times that, such as {megabytes}M"
  )
}

pub fn bad_png(problem: io.Error) -> LogLine { "ants: {problem}" }

pub fn lost_output(reason: system.FsError) -> LogLine { "ants: output was lost: {reason}" }

// What there wasn't enough memory for.
pub table Shortage  | what_needs: Str {
  run_ant           | "stopped early, as the ant needs"
  run_beginning     | "finding when the repeat began needs"
  survey_ants       | "the ants marked too-big need"
  survey_beginnings | "finding when some of the repeats began needs"
}

pub fn lack_of_memory(shortage: Shortage, limit: Memory) -> LogLine {
  complaint("{shortage.what_needs} more than --memory {limit}")
}

// Names an ant that might have been ranked, if memory hadn't run out.
pub fn why_unranked(sighting: Sighting) -> Text? {
  if sighting.fate is :out_of_memory {
    return "ants: {sighting.rule.name()} is too-big, and isn't ranked"
  }

  if not sighting.lacks_beginning() { return none }
  "ants: {sighting.rule.name()} isn't ranked, as memory ran out before its beginning was found"
}
