// Keeps the rows of the highways and loops that began latest.
import ./picture { Picture }
import ./report
import ./rule { Action, Rule }
import ./sighting { Sighting }

pub const max_places = 1000

pub type Places = Int where 1 <= it <= max_places

// A thousand of the largest rules wouldn't fit in the memory. But a family is counted off from its
// last actions, so a row keeps only its rule's `tail`, from where it differs from the first rule.
type Row { began: Int, figures: Text, tail: List<Action>, picture: Picture? }

pub type Ranking { places: Places, first_rule: Rule? = none, rows: List<Row> = [] }
  claim @rows.size <= @places
  claim every later in 0..@rows.size {
    every earlier in 0..later { @rows[earlier].began >= @rows[later].began }
  }

pub fn Ranking.new(places: Places) -> Ranking { Ranking { places } }

// The sightings have to be of one family. One goes after any that began at the same step, and isn't
// ranked if it has no beginning.
pub fn Ranking.offer(edit self, sighting: Sighting) {
  began = sighting.beginning?.steps else return
  place = @rows.partition_point(row => row.began >= began)
  if place >= @places { return }

  if @first_rule is none { @first_rule = sighting.rule }
  tail = tail_of(sighting.rule, @first_rule else panic("it was just set"))
  @rows.insert(place, Row {
    began,
    figures: report.figures(sighting),
    tail,
    picture: sighting.picture,
  })

  @rows.truncate(@places)
}

// Calls `visit` with each row and its picture, latest first.
pub fn Ranking.each_row(self, visit: fn(Str, Picture?)) {
  first = @first_rule else return
  for row in @rows {
    visit(report.named(row.figures, with_tail(first, row.tail).name()), row.picture)
  }
}

fn tail_of(rule: Rule, first: Rule) -> List<Action> {
  require rule.states == first.states, rule.colors == first.colors
  claim first.actions[..rule.actions.size - result.size] + result == rule.actions

  var start = 0
  while start < rule.actions.size and rule.actions[start] == first.actions[start] { start += 1 }
  copy rule.actions[start..]
}

fn with_tail(first: Rule, tail: [Action]) -> Rule {
  var actions = copy first.actions[..first.actions.size - tail.size]
  actions.extend(tail)
  Rule { states: first.states, colors: first.colors, actions }
}
