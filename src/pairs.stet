// Studies one rule after another on one core, with two ants strolling side by side where they can.
import ./agenda { Task }
import ./budget { Budget }
import ./study { Inquiry, Study }

// `waited` counts the steps that other ants have taken, while this one had nobody to stroll with.
type Case { number: Size, inquiry: Inquiry, waited: Int = 0 }

type Core { seats: Int, open: List<Case> = [], wants_more: Bool = true }
  claim @open.size <= @seats

// Follows up to `seats` ants at once, and passes each study to `close` with its task's number. It
// ends when it has no ant and `next` has no task. Once `close` returns false, it begins no more.
pub fn study_each(
  seats: Int,
  steps: Size,
  budget: Budget,
  next: fn() -> Task?,
  close: fn(Size, take Study) -> Bool,
) {
  require 1 <= seats <= 2
  claim before Inquiry.new(_, _, given) { given == budget } except [next, close]

  // An ant is only begun if there's a seat for it, and every one that's begun is ended.
  claim before Inquiry.new(_, _, _) { under_way() < seats } except [next, close]
  claim under_way() == 0 except [next, close]

  var core = Core { seats }
  loop {
    invariant core.seats == seats and under_way() == core.open.size

    if core.is_ready_for_more(steps) and next() is some(task) {
      core.begin(task.number, Inquiry.new(task.rule, steps, budget), close)
    } else if core.open.is_empty() {
      return
    } else {
      core.stroll(close)
    }
  }
}

spec fn under_way() -> Int { Inquiry.new.calls.size - Inquiry.ended.calls.size }

// An ant holds up all the later rows, so it waits for company only about as long as a run takes.
fn Core.is_ready_for_more(self, steps: Size) -> Bool {
  @wants_more and @open.size < @seats and @open.all(case => case.waited < steps)
}

fn Core.begin(edit self, number: Size, take inquiry: Inquiry, close: fn(Size, take Study) -> Bool) {
  proved require @open.size < @seats

  fate = inquiry.advance() else return @open.push(Case { number, inquiry })
  found = inquiry.ended(fate)
  for edit case in @open { case.waited += found.walker.steps }
  if not close(number, found) { @wants_more = false }
}

fn Core.stroll(edit self, close: fn(Size, take Study) -> Bool) {
  claim @open.size + Inquiry.ended.calls.size == old @open.size except [close]

  if @open.size == 1 {
    @open[0].inquiry.stroll_alone()
  } else {
    @open.edit_two(0, 1, (edit one, edit other) => one.inquiry.stroll_with(edit other.inquiry))
  }

  for done, case in take @open.take() {
    invariant @open.size + Inquiry.ended.calls.size == done

    var going = case
    if going.inquiry.advance() is some(fate) {
      Case { number, inquiry, .. } = take going
      if not close(number, inquiry.ended(fate)) { @wants_more = false }
    } else {
      @open.push(going)
    }
  }
}
