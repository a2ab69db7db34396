// Puts the results into words.
import ./ant { Point }
import ./grid { Census }
import ./study { Fate, Study }

// Describes one ant in full.
pub fn entry(study: Study, census: Census) -> Text {
  walker = study.walker
  bounds = census.bounds
  state = if walker.rule.states > 1 { ", in state {walker.ant.state}" } else { "" }
  """
    rule     {walker.rule.name()}
    fate     {fate_text(study.fate)}
    steps    {walker.steps.with_commas()} ({percent(walker.recalled_steps, walker.steps)}% looked up)
    ant      at {point_text(walker.ant.at)}, facing {walker.ant.heading}{state}
    painted  {census.painted.with_noun("cell")}, from {point_text(bounds.low)} to {point_text(bounds.high)}
    """
}

fn fate_text(fate: Fate) -> Text {
  match fate {
    :repeats(found) if found.drift == ant.origin => "loop, with period {found.period.with_commas()}"
    :repeats(found) =>
      "highway, with period {found.period.with_commas()} and drift {point_text(found.drift)}"
    :open => "no repeat was found"
    :out_of_memory => "unknown, as memory ran out"
  }
}

fn point_text(point: Point) -> Text { "({point.x}, {point.y})" }

fn percent(part: Int, whole: Int) -> Int {
  if whole == 0 { 0 } else { part * 100 / whole }
}
