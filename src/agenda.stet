// What the cores of a survey share: the rules that are next, and the sightings that are waiting
// their turn. A core signs on, takes tasks until there are none for it, and signs off.
import tasks
import ./rule { Rule }
import ./seating { Seating, Share }
import ./sighting { Sighting }

// A rule, and its place in the survey.
pub data Task { number: Size, rule: Rule }

// This is woken once the agenda `has_news`.
pub const news = tasks.Notify.new()

// So many quick rows are worth printing at once, to make room for more rules.
const many_rows = 32

// Tasks wait for their first try in `fresh`, for a core's share of the memory in `for_core`, and
// for all of it in `for_all`. While any is in `for_all`, only `grace` more rules are begun.
// `waiting` has a place for each task that has been begun, from number `delivered` on.
pub port type Agenda {
  seating: Seating = Seating { cores: 1, seats_each: 1 },
  at_work: Size = 0,
  fresh: Deque<Rule> = Deque(),
  for_core: Deque<Task> = Deque(),
  for_all: List<Task> = [],
  grace: Size = 0,
  waiting: Deque<Sighting?> = Deque(),
  delivered: Size = 0,
}
  claim @at_work <= @seating.cores

pub fn Agenda.new() -> Agenda { Agenda {} }

pub fn Agenda.add(edit self, take rules: List<Rule>, seating: Seating) {
  require @at_work == 0 or seating == @seating

  @seating = seating
  for rule in take rules { @fresh.push_back(rule) }
}

// Drops the work that hasn't been begun.
pub fn Agenda.give_up(edit self) {
  @fresh.clear()
  @for_core.clear()
}

// Returns how many rules have been added, and not yet delivered.
pub fn Agenda.backlog(self) -> Int { @fresh.size + @waiting.size }

// Returns whether there's work and room for another core.
pub fn Agenda.sign_on(edit self) -> Bool {
  claim @at_work == old @at_work + Int(result)

  has_work = @can_begin() or not @for_core.is_empty()
  if @at_work >= @seating.cores or not has_work { return false }
  @at_work += 1
  true
}

pub fn Agenda.sign_off(edit self) {
  @at_work -= 1
  if @has_news() { news.wake_all() }
}

pub fn Agenda.has_news(self) -> Bool {
  @at_work == 0 or @waiting.size >= many_rows and @waiting[0] is not none
}

fn Agenda.can_begin(self) -> Bool {
  not @fresh.is_empty() and (@for_all.is_empty() or @grace > 0)
}

pub fn Agenda.next_task(edit self) -> Task? {
  if not @can_begin() { return none }
  if @grace > 0 { @grace -= 1 }
  @waiting.push_back(none)
  Task { number: @delivered + @waiting.size - 1, rule: try @fresh.pop_front() }
}

pub fn Agenda.hand_in(edit self, number: Size, take sighting: Sighting) {
  @waiting[number - @delivered] = sighting
  if @has_news() { news.wake_all() }
}

// Has the task wait for another try, on this share.
pub fn Agenda.retry(edit self, take task: Task, share: Share) {
  require share is not :seat

  if share is :core { return @for_core.push_back(task) }

  // Cores stand idle while the last of them finishes. So they first go on a little, in case other
  // ants need all of the memory too.
  if @for_all.is_empty() { @grace = @seating.seats() }
  @for_all.insert(@for_all.partition_point(other => other.number < task.number), task)
}

pub fn Agenda.next_for_core(edit self) -> Task? { @for_core.pop_front() }

// Returns the first task that needs all of the memory, unless any core is still using its share.
pub fn Agenda.next_for_all(edit self) -> Task? {
  claim if result is not none { @at_work == 0 }

  if @at_work > 0 or @for_all.is_empty() { none } else { @for_all.remove(0) }
}

// Takes out the sightings that are known, along with all before them.
pub fn Agenda.take_ready(edit self) -> List<Sighting> {
  var ready = List<Sighting>()
  while @waiting.first() is some(some(_)) {
    some(some(sighting)) = @waiting.pop_front() else panic("it was just there")
    ready.push(sighting)
  }

  @delivered += ready.size
  ready
}
