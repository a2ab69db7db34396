// Studies every rule of a family, on several cores, within one memory limit. This thread deals out
// the rules and delivers the sightings, while others follow the ants.
import cores
import ./agenda { Agenda, Crew, Task }
import ./budget { Budget, Limit }
import ./census { Census }
import ./family { Family }
import ./pairs
import ./picture { Picture }
import ./rule { Rule }
import ./sighting { Sighting }
import ./study { Study, study }

const picture_side = 40

// A few batches are under way at once. They have enough rules to keep the cores busy behind a slow
// ant, unless they're so large as to strain the memory.
const batches_ahead = 4
const rules_per_core = 16
const max_batch_actions = 1 << 16

// A sighting that's ready waits at most this long to be delivered.
const delivery_pause = 200ms

pub data Plan { family: Family, steps: Size, max_period: Int, memory: Limit, has_pictures: Bool }

locked port Desk = Agenda
locked port Workers = cores.Crew<Crew>

default Desk = Agenda.new()
default Workers = cores.Crew<Crew>.new()

// Runs `body` on this thread, with others standing by to follow the plan's ants.
pub fn Plan.with_workers<R: Copy + Owned>(self, body: concurrent fn() -> R) -> R {
  cores.with_threads(Workers, body, crew => @work(crew))
}

// Passes the sightings to `deliver` as they become known, in the family's order, until it fails.
// Outside `with_workers`, this thread has to follow all the ants itself.
pub fn Plan.carry_out<E>(self, core_count: Int, deliver: fn([Sighting]) fails E) {
  // Ants are only followed on a core's share of the memory, or when no core is at work.
  claim never uses study.Inquiry.new except [Plan.work, Plan.sight_put_off, deliver]

  ants = min(core_count, budget.max_ants(@memory))
  full_crew = @crew_for(Size.max_items(), ants)
  var batch = List<Rule>(), is_first = true
  @family.each_rule(rule => {
    batch.push(rule)
    if batch.size >= ants * rules_per_core or batch.size * rule.actions.size >= max_batch_actions {
      left = batches_ahead * batch.size
      @add_batch(batch.take(), full_crew, left, deliver)
      is_first = false
    }
  })

  crew = if is_first { @crew_for(batch.size, ants) } else { full_crew }
  @add_batch(batch, crew, 0, deliver)
}

// Each of `ants` cores takes two ants at once if there's room. A few rules get a smaller crew, so
// that a lone one has all of the memory from the start, as a run does.
fn Plan.crew_for(self, rule_count: Int, ants: Int) -> Crew {
  has_pairs = rule_count > ants and 2 * ants <= budget.max_ants(@memory)
  Crew { cores: min(ants, max(rule_count, 1)), ants_each: if has_pairs { 2 } else { 1 } }
}

// Adds the rules to the agenda, and keeps the crew at it until at most `left` are undelivered.
fn Plan.add_batch<E>(
  self,
  take rules: List<Rule>,
  crew: Crew,
  left: Int,
  deliver: fn([Sighting]) fails E,
) {
  Desk.add(rules, crew)
  loop {
    while Desk.sign_on() {
      if not Workers.start(crew) { @work(crew) }
    }

    if Desk.backlog() <= left { return }
    _ = agenda.news.wait_until(delivery_pause, () => Desk.has_news())
    deliver(Desk.take_ready()) catch e {
      Desk.give_up()
      fail e
    }

    @sight_put_off()
  }
}

// Does the work of a core that has signed on. An ant that outgrows its share gets the core's to
// itself, and then all of the memory, so that the results don't depend on the number of cores.
fn Plan.work(self, crew: Crew) {
  claim never uses Console
  claim before pairs.study_each(seats, _, given, _, _) {
    given.fits(crew.cores * seats, @memory) and given.max_period == @max_period
  }

  claim before Plan.sight(_, _, given) {
    given.fits(crew.cores, @memory) and given.max_period == @max_period
  }

  per_ant = Budget.shared(@memory, crew.seats(), @max_period)
  per_core = Budget.shared(@memory, crew.cores, @max_period)
  loop {
    while Desk.next_cramped() is some(task) {
      hand_in(task.number, @sight(task.rule, per_core), crew)
    }

    var has_cramped = false
    pairs.study_each(
      crew.ants_each,
      @steps,
      per_ant,
      () => Desk.next_task(),
      (number, take found) => {
        sighting = @sighting_of(take found)
        if crew.ants_each > 1 and sighting.lacks_room() {
          Desk.add_cramped(Task { number, rule: sighting.rule })
          has_cramped = true
        } else {
          hand_in(number, sighting, crew)
        }

        not has_cramped
      },
    )

    if not has_cramped { return Desk.sign_off() }
  }
}

// The ant has had all of a core's share.
fn hand_in(number: Size, take sighting: Sighting, crew: Crew) {
  if crew.cores > 1 and sighting.lacks_room() {
    Desk.put_off(Task { number, rule: sighting.rule })
  } else {
    Desk.hand_in(number, sighting)
  }
}

// Only this thread signs cores on, so none is at work until this returns.
fn Plan.sight_put_off(self) {
  claim before Plan.sight(_, _, given) {
    last Desk.next_put_off returned some(_)
      and given.fits(1, @memory)
      and given.max_period == @max_period
  }

  task = Desk.next_put_off() else return
  Desk.hand_in(task.number, @sight(task.rule, Budget.alone(@memory, @max_period)))
}

fn Plan.sight(self, rule: Rule, share: Budget) -> Sighting {
  @sighting_of(study(rule, @steps, share))
}

fn Plan.sighting_of(self, take found: Study) -> Sighting {
  rule = found.walker.rule
  grid = found.walker.grid
  drawing: Picture? = if @has_pictures {
    picture.draw(grid, rule.colors, Census.of(grid).bounds, picture_side)
  } else {
    none
  }

  Sighting.of(take found, drawing)
}
