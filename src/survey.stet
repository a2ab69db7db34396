// Studies every rule of a family, on several cores, within one memory limit.
import cores
import parallel
import ./budget { Budget, Limit }
import ./census { Census }
import ./family { Family }
import ./pairs
import ./picture { Picture }
import ./rule { Rule }
import ./study { Fate, Study, study }

const picture_side = 40

// A batch has enough rules to keep the cores busy, unless they're so large as to strain the memory.
const rules_per_core = 64
const max_batch_actions = 1 << 18

pub data Plan { family: Family, steps: Size, memory: Limit, has_pictures: Bool }

// What's kept of a study, once its grid has been freed.
pub data Sighting { rule: Rule, fate: Fate, steps: Int, picture: Picture? }

// Passes the sightings to `deliver` in the family's order, a batch at a time.
pub fn Plan.carry_out(self, core_count: Int, deliver: fn([Sighting])) {
  ants = min(core_count, budget.max_ants(@memory))
  cores.at_most(ants)

  var batch = List<Rule>()
  @family.each_rule(rule => {
    batch.push(rule)
    if batch.size >= ants * rules_per_core or batch.size * rule.actions.size >= max_batch_actions {
      deliver(@sight_all(batch, ants))
      batch.clear()
    }
  })

  deliver(@sight_all(batch, ants))
}

// Each of `ants` cores takes two ants at once if there's room. One that outgrows its share gets a
// core to itself, and then all of the memory, so that the results don't depend on the number of
// cores.
fn Plan.sight_all(self, rules: [Rule], ants: Int) -> List<Sighting> {
  share = Budget.shared(@memory, ants)
  var sightings = if 2 * ants <= budget.max_ants(@memory) {
    half = Budget.shared(@memory, 2 * ants)
    tries = pairs.study_all(rules, @steps, half, ants, found => @sighting_of(found))
    parallel.map(tries, first => if first.fate is :out_of_memory {
      @sight(first.rule, share)
    } else {
      first
    })
  } else {
    parallel.map(rules, rule => @sight(rule, share))
  }

  for edit sighting in sightings {
    if ants > 1 and sighting.fate is :out_of_memory {
      sighting = @sight(sighting.rule, Budget.alone(@memory))
    }
  }

  sightings
}

fn Plan.sight(self, rule: Rule, budget: Budget) -> Sighting {
  @sighting_of(study(rule, @steps, budget))
}

fn Plan.sighting_of(self, found: Study) -> Sighting {
  rule = found.walker.rule
  grid = found.walker.grid
  drawing: Picture? = if @has_pictures {
    picture.draw(grid, rule.colors, Census.of(grid).bounds, picture_side)
  } else {
    none
  }

  Sighting { rule, fate: found.fate, steps: found.walker.steps, picture: drawing }
}
