import tasks
import ./samples { scribbler }
import ./setup { plenty, share_of, sighted }

fn plan_of(steps: Size, memory: Limit) -> Plan {
  Plan {
    family: Family { colors: 2, states: none, has_all_turns: false },
    steps,
    max_period: budget.default_max_period,
    memory,
    has_pictures: true,
  }
}

fn Plan.sight_alone(self, rule: Rule) -> Sighting {
  @sight(rule, Budget.alone(@memory, @max_period))
}

fn Plan.sight_family(self, core_count: Int) -> List<Sighting> {
  @with_workers(() => {
    var found = List<Sighting>()
    @carry_out(core_count, ready => found.extend(ready))
    found
  })
}

fn Plan.sight_all(self, rules: [Rule], core_count: Int) -> List<Sighting> {
  @with_workers(() => @sight_batch(rules, core_count))
}

fn Plan.sight_batch(self, rules: [Rule], core_count: Int) -> List<Sighting> {
  var found = List<Sighting>()
  seating = @seating_for(rules.size, core_count)
  Desk.add(copy rules, seating)
  @deliver_down_to(0, seating, ready => found.extend(ready))
  found
}

test "several cores find what each rule's own study does, in order" {
  family = Family { colors: 8, states: none, has_all_turns: false }
  plan = Plan { ..plan_of(2000, plenty), family, has_pictures: false }
  var expected = List<Sighting>()
  family.each_rule(rule => expected.push(sighted(rule, plan.steps)))
  found = plan.sight_family(each(1, 3))
  expect found.size == 128 and found == expected
}

test "and they do in whatever order they get to the agenda" {
  set_time_limit(120s)
  family = Family { colors: 7, states: none, has_all_turns: false }
  plan = Plan { ..plan_of(600, plenty), family, has_pictures: false }
  var expected = List<Sighting>()
  family.each_rule(rule => expected.push(plan.sight_alone(rule)))
  simulate(only: [], () => { expect plan.sight_family(3) == expected })
}

test "and so do just a few rules, which can be tried in many more orders" {
  plan = plan_of(20, plenty)
  rules = ["RL", "RR", "RLR", "N", "RRL"].map(name => Rule.parse(name))
  expected = rules.map(rule => plan.sight_alone(rule))
  simulate(only: [], () => { expect plan.sight_all(rules, 2) == expected })
}

test "a few rules get a core each, and share all of the memory" {
  plan = plan_of(1000, plenty)
  for count in 1..=4 {
    expect plan.seating_for(count, 4) == Seating { cores: count, seats_each: 1 }
  }

  expect plan.seating_for(5, 4) == Seating { cores: 4, seats_each: 2 }
  expect plan_of(1000, 64 << 20).seating_for(5, 4) == Seating { cores: 4, seats_each: 1 }
  expect plan.sight_all([], 4).is_empty()
}

// The longer of these are far beyond where a whole survey gets to.
test "the strings that begin with a prefix end up just as they would alone" {
  start = each("L", "LRR", "LRRRRRL", "LRRL".repeat(10), "RLL".repeat(84))
  whole = Family { colors: start.size + min(start.size, 3), states: none, has_all_turns: false }
  plan = Plan { ..plan_of(100_000, plenty), family: whole.starting_with(start) }
  var alone = List<Sighting>()
  plan.family.each_rule(rule => alone.push(plan.sight_alone(rule)))
  found = plan.sight_family(each(1, 4))
  expect found.size == 1 << (whole.colors - start.size) and found == alone
}

test "an ant that outgrows its share is tried again alone" {
  set_time_limit(120s)
  plan = plan_of(4_000_000, 64 << 20)
  expect plan.sight(scribbler(), share_of(plan.memory, 4)).fate is :out_of_memory

  rules = [scribbler(), Rule.parse("RL"), Rule.parse("RR"), Rule.parse("RRL")]
  sightings = plan.sight_all(rules, 4)
  expect sightings[0].steps == plan.steps
  expect sightings == plan.sight_all(rules, 1)
  expect sightings == plan.sight_all(rules, 2)  // These start out in pairs, with a quarter each.
}

test "so is one whose beginning there was no room to find" {
  plan = plan_of(10_000, budget.min_limit)
  rule = Rule.parse("RR")
  first = plan.sight(rule, samples.no_room_to_search)
  expect first.lacks_beginning()

  seating = Seating { cores: 2, seats_each: 1 }
  Desk.add([rule], seating)
  task = Desk.next_task() else panic("it was just added")
  expect hand_in_or_retry(task.number, first, seating, :seat) == :all
  expect Desk.take_ready().is_empty()
  plan.retry_on_all(seating)
  sightings = Desk.take_ready()
  expect sightings[0] == plan.sight_alone(rule)
  expect sightings[0].beginning?.steps == 0
}

test "a late beginning is the same on any number of cores" {
  set_time_limit(120s)
  plan = plan_of(10_000_000, 64 << 20)
  rules = [samples.tiring_scribbler(), Rule.parse("RL"), Rule.parse("RRLR"), Rule.parse("RR")]
  sightings = plan.sight_all(rules, each(1, 2, 4))
  expect sightings == rules.map(rule => plan.sight_alone(rule))
  expect sightings.all(sighting => sighting.beginning is not none)
}

test "an ant that outgrows the whole limit is stopped within it, and the survey goes on" {
  set_time_limit(120s)
  plan = plan_of(1 << 40, budget.min_limit)
  sightings = tasks.isolated(
    limits: tasks.Limits { memory: 16 << 20 },  // This is the part of the limit that's for ants.
    () => plan.sight_batch([scribbler(), Rule.parse("RL")], 1),
  )

  expect sightings[0].fate is :out_of_memory
  expect sightings[1].fate is :repeats(_)
}

test "ants that stroll in pairs end up just as they would alone" {
  names = ["RLR", "LLRR", "RL", "LRRLRLLLRLLRLRRLLR", "RLUN", "RRLRLLRR", "RR", "RRRLRLLR", "RLLLR"]
  rules = names.map(name => Rule.parse(name))
  plan = plan_of(each(400_000, 400_001), plenty)
  alone = rules.map(rule => plan.sight_alone(rule))
  expect plan.sight_all(rules, each(1, 3)) == alone
}
