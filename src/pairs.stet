// Studies one rule after another on one core, with two ants strolling side by side where they can.
import ./agenda { Task }
import ./budget { Budget }
import ./study { Inquiry, Study }

// `waited` counts the steps that other ants have taken, while this one had nobody to stroll with.
type Case { number: Size, inquiry: Inquiry, waited: Int = 0 }

// A study that has ended, and its task's number.
pub data Ended { number: Size, found: Study }

// Each ant gets `budget`. The first `paused` of the open cases are waiting to stroll.
pub type Core {
  pub readonly seats: Int,
  pub readonly budget: Budget,
  steps: Size,
  open: List<Case> = [],
  paused: Size = 0,
}
  claim @paused <= @open.size <= @seats

pub fn Core.new(seats: Int, steps: Size, budget: Budget) -> Core {
  require 1 <= seats <= 2
  claim result.seats == seats and result.budget == budget and result.ants() == 0

  Core { seats, budget, steps }
}

pub fn Core.ants(self) -> Int { @open.size }

// How many more ants have been begun than ended.
pub spec fn under_way() -> Int { Inquiry.new.calls.size - Inquiry.ended.calls.size }

// Follows the core's ants until a study ends, and fills free seats from `next` meanwhile. Returns
// none when it has no ant and `next` has no task.
pub fn Core.next_study(edit self, next: fn() -> Task?) -> Ended? {
  claim @seats == old @seats and @budget == old @budget
  claim before Inquiry.new(_, _, given) { given == old @budget } except [next]

  // An ant is only begun if there's a seat for it, and every one that's begun is ended.
  claim before Inquiry.new(_, _, _) { old @ants() + under_way() < old @seats } except [next]
  claim @ants() == old @ants() + under_way() except [next]
  claim if result is none { @ants() == 0 }

  loop {
    invariant @ants() == old @ants() + under_way()

    if @paused < @open.size {
      if @advance() is some(ended) { return ended }
    } else if @is_ready_for_more() and next() is some(task) {
      if @begin(task) is some(ended) { return ended }
    } else if @open.is_empty() {
      return none
    } else {
      @stroll()
    }
  }
}

// An ant holds up all the later rows, so it waits for company only about as long as a run takes.
fn Core.is_ready_for_more(self) -> Bool {
  @open.size < @seats and @open.all(case => case.waited < @steps)
}

fn Core.begin(edit self, take task: Task) -> Ended? {
  proved require @open.size < @seats

  @open.push(Case { number: task.number, inquiry: Inquiry.new(task.rule, @steps, @budget) })
  ended = try @advance()
  for edit case in @open { case.waited += ended.found.walker.steps }
  ended
}

// Takes the first ant that hasn't paused on to its next stroll, or else to the end of its study.
fn Core.advance(edit self) -> Ended? {
  fate = @open[@paused].inquiry.advance() else {
    @paused += 1
    return none
  }

  Case { number, inquiry, .. } = @open.remove(@paused)
  Ended { number, found: inquiry.ended(fate) }
}

fn Core.stroll(edit self) {
  if @open.size == 1 {
    @open[0].inquiry.stroll_alone()
  } else {
    @open.edit_two(0, 1, (edit one, edit other) => one.inquiry.stroll_with(edit other.inquiry))
  }

  @paused = 0
}
