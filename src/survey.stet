// Studies every rule of a family, on several cores, within one memory limit.
import cores
import ./budget { Limit }
import ./census { Census }
import ./family { Family }
import ./pairs { Crew }
import ./picture { Picture }
import ./rule { Rule }
import ./sighting { Sighting }
import ./study { Study }

const picture_side = 40

// A batch has enough rules to keep the cores busy, unless they're so large as to strain the memory.
const rules_per_core = 64
const max_batch_actions = 1 << 18

pub data Plan {
  family: Family,
  steps: Size,
  max_period: Int = budget.default_max_period,
  memory: Limit,
  has_pictures: Bool,
}

// Passes the sightings to `deliver` in the family's order, a batch at a time, until it fails.
pub fn Plan.carry_out<E>(self, core_count: Int, deliver: fn([Sighting]) fails E) {
  // Ants are only followed by a crew that shares the plan's memory.
  claim never uses study.Inquiry.new except [pairs.study_all]
  claim before pairs.study_all(_, _, period, memory, _, _) {
    period == @max_period and memory == @memory
  }

  ants = min(core_count, budget.max_ants(@memory))
  cores.at_most(ants)

  var batch = List<Rule>()
  @family.each_rule(rule => {
    batch.push(rule)
    if batch.size >= ants * rules_per_core or batch.size * rule.actions.size >= max_batch_actions {
      deliver(@sight_all(batch, ants))
      batch.clear()
    }
  })

  deliver(@sight_all(batch, ants))
}

// An ant that outgrows its share gets a core to itself, and then all of the memory, so that the
// results don't depend on the number of cores.
fn Plan.sight_all(self, rules: [Rule], ants: Int) -> List<Sighting> {
  crew = @crew_for(rules.size, ants)
  var sightings = @sight_with(crew, rules)
  if crew.ants_each > 1 { @try_again(Crew { ..crew, ants_each: 1 }, edit sightings) }
  if crew.cores > 1 { @try_again(Crew { cores: 1, ants_each: 1 }, edit sightings) }
  sightings
}

// Each of `ants` cores takes two ants at once if there's room. A few rules get a smaller crew, so
// that a lone one has all of the memory from the start, as a run does.
fn Plan.crew_for(self, rule_count: Int, ants: Int) -> Crew {
  has_pairs = rule_count > ants and 2 * ants <= budget.max_ants(@memory)
  Crew { cores: min(ants, max(rule_count, 1)), ants_each: if has_pairs { 2 } else { 1 } }
}

fn Plan.try_again(self, crew: Crew, edit sightings: [Sighting]) {
  var failed = List<Int>()
  for at, sighting in sightings {
    if sighting.fate is :out_of_memory or sighting.lacks_beginning() { failed.push(at) }
  }

  if failed.is_empty() { return }
  for number, sighting in take @sight_with(crew, failed.map(at => sightings[at].rule)) {
    sightings[failed[number]] = sighting
  }
}

fn Plan.sight_with(self, crew: Crew, rules: [Rule]) -> List<Sighting> {
  pairs.study_all(
    rules,
    @steps,
    @max_period,
    @memory,
    crew,
    (take found) => @sighting_of(take found),
  )
}

fn Plan.sighting_of(self, take found: Study) -> Sighting {
  rule = found.walker.rule
  grid = found.walker.grid
  drawing: Picture? = if @has_pictures {
    picture.draw(grid, rule.colors, Census.of(grid).bounds, picture_side)
  } else {
    none
  }

  Sighting.of(take found, drawing)
}
