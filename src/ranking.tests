import ./family { Family }
import ./setup { sighted, smallest_budget }

// The rule's own picture would do, but this costs less to tell apart from the others.
fn sight(rule: Rule, number: u8) -> Sighting {
  drawing = Picture { width: 1, height: 1, scale: 1, shades: [number] }
  sighted(rule, 2000, smallest_budget, drawing)
}

type FewPlaces = Int where 1 <= it <= 12

// This family has many ties, and some ants that don't repeat.
test "a ranking is the start of a stable sort, in any order of offers" (
  picks: List<u8>,
  places: FewPlaces,
) {
  var rules = List<Rule>(), ranking = Ranking.new(places), found = List<(Text, Picture?)>()
  Family { colors: 3, states: none, has_all_turns: true }.each_rule(rule => rules.push(rule))
  sightings = picks.map(pick => sight(rules[pick % rules.size], pick))
  for sighting in sightings { ranking.offer(sighting) }
  ranking.each_row((row, drawing) => found.push((row, drawing)))

  ranked = sightings
    .filter(one => one.fate is :repeats(_))
    .sorted_by(one => -(one.beginning?.steps else panic("there was room")))
  expect found == ranked.first_items(places).map(one => (report.row(one), one.picture))
}
