// Studies every rule of a family, on several cores, within one memory limit. This thread deals out
// the rules and delivers the sightings, while others follow the ants. src/seating.stet says how an
// ant that lacks room is tried again.
import cores
import ./agenda { Agenda, Task }
import ./budget { Budget, Limit }
import ./census { Census }
import ./family { Family }
import ./pairs { Core, Ended }
import ./picture { Picture }
import ./rule { Rule }
import ./seating { Seating, Share }
import ./sighting { Sighting }
import ./study { Study, study }

const picture_side = 40

// A few batches are under way at once. They have enough rules to keep the cores busy behind a slow
// ant, unless they're so large as to strain the memory.
const batches_ahead = 4
const rules_per_core = 16
const max_batch_actions = 1 << 16

// A sighting that's ready waits at most this long to be delivered.
const delivery_pause = 200ms

pub data Plan { family: Family, steps: Size, max_period: Int, memory: Limit, has_pictures: Bool }

locked port Desk = Agenda
locked port Workers = cores.Crew<Seating>

default Desk = Agenda.new()
default Workers = cores.Crew<Seating>.new()

// Runs `body` on this thread, with others standing by to follow the plan's ants.
pub fn Plan.with_workers<R: Copy + Owned>(self, body: concurrent fn() -> R) -> R {
  cores.with_threads(Workers, body, seating => @work(seating))
}

// Passes the sightings to `deliver` as they become known, in the family's order, until it fails.
// Outside `with_workers`, this thread has to follow all the ants itself.
pub fn Plan.carry_out<E>(self, core_count: Int, deliver: fn([Sighting]) fails E) {
  // Ants are only followed on a core's share of the memory, or when no core is at work.
  claim never uses study.Inquiry.new except [Plan.work, Plan.retry_on_all, deliver]

  usable_cores = min(core_count, budget.max_ants(@memory))
  full_seating = @seating_for(Size.max_items(), usable_cores)
  var batch = List<Rule>(), is_first = true
  @family.each_rule(rule => {
    batch.push(rule)
    if is_full(batch, usable_cores) {
      backlog = batches_ahead * batch.size
      Desk.add(batch.take(), full_seating)
      @deliver_down_to(backlog, full_seating, deliver)
      is_first = false
    }
  })

  seating = if is_first { @seating_for(batch.size, usable_cores) } else { full_seating }
  Desk.add(batch, seating)
  @deliver_down_to(0, seating, deliver)
}

fn is_full(batch: [Rule], usable_cores: Int) -> Bool {
  batch.size >= usable_cores * rules_per_core
    or batch.size * batch[0].actions.size >= max_batch_actions
}

// Each core has two seats if there's room. A few rules get fewer cores, so that a lone one has all
// of the memory from the start, as a run does.
fn Plan.seating_for(self, rule_count: Int, usable_cores: Int) -> Seating {
  has_pairs = rule_count > usable_cores and 2 * usable_cores <= budget.max_ants(@memory)
  Seating {
    cores: min(usable_cores, max(rule_count, 1)),
    seats_each: if has_pairs { 2 } else { 1 },
  }
}

// Keeps the cores at work and delivers their sightings, until at most `backlog` are still to come.
fn Plan.deliver_down_to<E>(self, backlog: Int, seating: Seating, deliver: fn([Sighting]) fails E) {
  loop {
    while Desk.sign_on() {
      if not Workers.start(seating) { @work(seating) }
    }

    if Desk.backlog() <= backlog { return }
    _ = agenda.news.wait_until(delivery_pause, () => Desk.has_news())
    deliver(Desk.take_ready()) catch e {
      Desk.give_up()
      fail e
    }

    @retry_on_all(seating)
  }
}

// Does the work of a core that has signed on. Its seats are empty whenever it tries an ant again.
fn Plan.work(self, seating: Seating) {
  claim never uses Console
  claim before Plan.sight(_, _, given) {
    given.fits(seating.cores, @memory) and given.max_period == @max_period
  }

  loop {
    while Desk.next_for_core() is some(task) { @retry(task, seating, :core) }
    if not @fill_seats(seating) { return Desk.sign_off() }
  }
}

// Gives new rules their first try, until there are no more or an ant needs a whole core. Then it
// finishes those that it has begun, and returns whether one does.
fn Plan.fill_seats(self, seating: Seating) -> Bool {
  claim before Core.new(seats, _, given) {
    given.fits(seating.cores * seats, @memory) and given.max_period == @max_period
  }

  claim pairs.under_way() == 0

  var core = Core.new(seating.seats_each, @steps, @budget_for(seating, :seat))
  var is_core_needed = false
  loop {
    invariant pairs.under_way() == core.ants()

    ended = core.next_study(() => if is_core_needed { none } else { Desk.next_task() })
    some(Ended { number, found }) = take ended else return is_core_needed
    retry = hand_in_or_retry(number, @sighting_of(take found), seating, :seat)
    if retry == :core { is_core_needed = true }
  }
}

// Only this thread signs cores on, so none is at work until this returns.
fn Plan.retry_on_all(self, seating: Seating) {
  claim before Plan.sight(_, _, given) {
    last Desk.next_for_all returned some(_)
      and given.fits(1, @memory)
      and given.max_period == @max_period
  }

  if Desk.next_for_all() is some(task) { @retry(task, seating, :all) }
}

fn Plan.retry(self, task: Task, seating: Seating, share: Share) {
  sighting = @sight(task.rule, @budget_for(seating, share))
  _ = hand_in_or_retry(task.number, sighting, seating, share)
}

// Every try ends here. If a larger share might tell more, the ant waits for that, and it's
// returned.
fn hand_in_or_retry(number: Size, take sighting: Sighting, seating: Seating, had: Share) -> Share? {
  if sighting.lacks_room() and seating.larger_than(had) is some(larger) {
    Desk.retry(Task { number, rule: sighting.rule }, larger)
    return larger
  }

  Desk.hand_in(number, sighting)
  none
}

fn Plan.budget_for(self, seating: Seating, share: Share) -> Budget {
  claim result.fits(seating.count_of(share), @memory) and result.max_period == @max_period

  Budget.shared(@memory, seating.count_of(share), @max_period)
}

fn Plan.sight(self, rule: Rule, room: Budget) -> Sighting {
  @sighting_of(study(rule, @steps, room))
}

fn Plan.sighting_of(self, take found: Study) -> Sighting {
  rule = found.walker.rule
  grid = found.walker.grid
  drawing: Picture? = if @has_pictures {
    picture.draw(grid, rule.colors, Census.of(grid).bounds, picture_side)
  } else {
    none
  }

  Sighting.of(take found, drawing)
}
