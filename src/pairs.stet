// Studies many rules on several cores, with two ants strolling side by side on each.
import parallel
import ./budget { Budget, Limit }
import ./rule { Rule }
import ./study { Inquiry, Study }

// A rule's place in the list, and its inquiry.
type Case { number: Int, inquiry: Inquiry }

// A core takes one case or two until either is closed, and hands back any that's still `open`.
type Job { open: List<Case>, fresh: List<Int>, budget: Budget }
type Progress<T: Owned> { open: List<Case> = [], closed: List<(Int, T)> = [] }

// How many cores are at work, and how many ants each follows at once.
pub data Crew { cores: Int, ants_each: Int } where cores >= 1, 1 <= ants_each <= 2

pub fn Crew.seats(self) -> Int { @cores * @ants_each }

type Agenda<T: Owned> {
  crew: Crew,
  memory: Limit,
  budget: Budget,
  begun: Size = 0,
  progress: Progress<T>,
}
  claim @budget.grid_bytes >= 0 and @budget.watch_bytes >= 0
  claim @budget.fits(@crew.cores * @crew.ants_each, @memory)
  // The ants that have been begun and not yet closed never have more than the limit between them.
  claim @budget.fits(@begun - @progress.closed.size, @memory)

// Returns what `keep` makes of each rule's study, in order. The crew's ants share the memory.
pub fn study_all<T: Owned + Copy>(
  rules: [Rule],
  steps: Size,
  max_period: Int,
  memory: Limit,
  crew: Crew,
  keep: pure fn(take Study) -> T,
) -> List<T> {
  budget = Budget.shared(memory, crew.seats(), max_period)
  done = parallel.work_through(
    Agenda<T> { crew, memory, budget, progress: Progress<T> {} },
    at_once: crew.cores,
    next: (edit agenda) => agenda.next_job(rules.size),
    run: (take job) => work_on(job, rules, steps, keep),
    finish: (edit agenda, take progress) => agenda.take_back(progress),
  )

  done.progress.closed.sorted_by(((number, _)) => number).map(((_, kept)) => kept)
}

fn Agenda.next_job(edit self, rule_count: Int) -> Job? {
  // Each fresh case is counted as begun, and gets the agenda's budget.
  claim @begun == old @begun + (result?.fresh.size else 0)
  claim if result is some(job) { job.budget == @budget }

  open = @progress.open.split_off(max(@progress.open.size - @crew.ants_each, 0))
  var job = Job { open, fresh: [], budget: @budget }
  while job.open.size + job.fresh.size < @crew.ants_each
      and @begun < rule_count
      and @begun - @progress.closed.size < @crew.seats() {
    job.fresh.push(@begun)
    @begun += 1
  }

  if job.open.is_empty() and job.fresh.is_empty() { none } else { job }
}

fn Agenda.take_back(edit self, take progress: Progress<T>) {
  @progress.open.append(take progress.open)
  @progress.closed.append(take progress.closed)
}

fn work_on<T: Owned>(
  take job: Job,
  rules: [Rule],
  steps: Size,
  keep: fn(take Study) -> T,
) -> Progress<T> {
  claim before Inquiry.new(_, _, given) { given == job.budget }
  claim Inquiry.new.calls.size <= job.fresh.size

  // Each case is handed back, as open or as closed.
  claim result.size() == job.open.size + job.fresh.size

  Job { open, fresh, budget } = take job
  spec handed_over = open.size
  var progress = Progress<T> { open }
  for done, number in fresh {
    invariant progress.size() == handed_over + done

    progress.advance(Case { number, inquiry: Inquiry.new(rules[number], steps, budget) }, keep)
  }

  while progress.closed.is_empty() {
    if progress.open.size == 1 {
      progress.open[0].inquiry.stroll_alone()
    } else {
      progress.open.edit_two(
        0,
        1,
        (edit one, edit other) => one.inquiry.stroll_with(edit other.inquiry),
      )
    }

    spec others = progress.closed.size
    for done, case in take progress.open.take() {
      invariant progress.size() == others + done

      progress.advance(case, keep)
    }
  }

  progress
}

spec fn Progress.size(self) -> Int { @open.size + @closed.size }

fn Progress.advance(edit self, take case: Case, keep: fn(take Study) -> T) {
  fate = case.inquiry.advance() else return @open.push(case)
  Case { number, inquiry } = take case
  @closed.push((number, keep(inquiry.ended(fate))))
}
