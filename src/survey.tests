import tasks
import ./budget { Budget }

fn Plan.sight(self, rule: Rule, budget: Budget) -> Sighting {
  @sighting_of(study.study(rule, @steps, budget))
}

test "several cores find what each rule's own study does, in order" {
  family = Family { colors: 8, states: none, has_all_turns: false }
  plan = Plan { family, steps: 2000, memory: 1 << 30, has_pictures: false }
  var expected = List<Sighting>(), found = List<Sighting>()
  family.each_rule(rule => {
    alone = study.study(rule, plan.steps, Budget.alone(plan.memory))
    expected.push(Sighting { rule, fate: alone.fate, steps: alone.walker.steps, picture: none })
  })

  plan.carry_out(each(1, 3), batch => found.extend(batch))
  expect found.size == 128 and found == expected
}

// The Fibonacci spiral, with unused colors so that each cell takes a whole byte.
fn hungry_rule() -> Rule {
  unused = `,{0,1,0}`.repeat(15)
  Rule.parse(`{{{1,8,1},{1,8,1}` + unused + `},{{1,2,1},{0,1,0}` + unused + `}}`)
}

fn plan_of(steps: Size, memory: Limit) -> Plan {
  Plan {
    family: Family { colors: 2, states: none, has_all_turns: false },
    steps,
    memory,
    has_pictures: true,
  }
}

test "an ant that outgrows its share is tried again alone" {
  set_time_limit(120s)
  plan = plan_of(20_000_000, 64 << 20)
  expect plan.sight(hungry_rule(), Budget.shared(plan.memory, 4)).fate is :out_of_memory

  rules = [hungry_rule(), Rule.parse("RL")]
  sightings = plan.sight_all(rules, 4)
  expect sightings[0].steps == plan.steps
  expect sightings == plan.sight_all(rules, 1)
  expect sightings == plan.sight_all(rules, 2)  // These start out in pairs, with a quarter each.
}

test "an ant that outgrows the whole limit is stopped within it, and the survey goes on" {
  set_time_limit(120s)
  plan = plan_of(1 << 40, budget.min_limit)
  sightings = tasks.isolated(
    limits: tasks.Limits { memory: 16 << 20 },  // This is the part of the limit that's for ants.
    () => plan.sight_all([hungry_rule(), Rule.parse("RL")], 1),
  )

  expect sightings[0].fate is :out_of_memory
  expect sightings[1].fate is :repeats(_)
}

test "ants that stroll in pairs end up just as they would alone" {
  names = ["RLR", "LLRR", "RL", "LRRLRLLLRLLRLRRLLR", "RLUN", "RRLRLLRR", "RR", "RRRLRLLR", "RLLLR"]
  rules = names.map(name => Rule.parse(name))
  plan = plan_of(each(400_000, 400_001), 1 << 30)
  alone = rules.map(rule => plan.sight(rule, Budget.alone(plan.memory)))
  expect plan.sight_all(rules, each(1, 3)) == alone
}
