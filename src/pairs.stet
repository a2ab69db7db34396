// Studies many rules on several cores, with two ants strolling side by side on each.
import parallel
import ./budget { Budget }
import ./rule { Rule }
import ./study { Inquiry, Study }

// A rule's place in the list, and its inquiry.
type Case { number: Int, inquiry: Inquiry }

// A core takes two cases until either is closed, and hands back any that's still `open`.
type Job { open: List<Case>, fresh: List<Int> }
type Progress<T: Owned> { open: List<Case> = [], closed: List<(Int, T)> = [] }
type Agenda<T: Owned> { begun: Int = 0, progress: Progress<T> }

// Returns what `keep` makes of each rule's study, in order. At most twice `core_count` are under
// way.
pub fn study_all<T: Owned + Copy>(
  rules: [Rule],
  steps: Size,
  budget: Budget,
  core_count: Int,
  keep: pure fn(Study) -> T,
) -> List<T> {
  done = parallel.work_through(
    Agenda<T> { progress: Progress<T> {} },
    at_once: core_count,
    next: (edit agenda) => agenda.next_job(rules.size),
    run: (take job) => work_on(job, number => Inquiry.new(rules[number], steps, budget), keep),
    finish: (edit agenda, take progress) => {
      agenda.progress.open.append(take progress.open)
      agenda.progress.closed.append(take progress.closed)
    },
  )

  done.progress.closed.sorted_by(((number, _)) => number).map(((_, kept)) => kept)
}

fn Agenda.next_job(edit self, rule_count: Int) -> Job? {
  var job = Job { open: @progress.open.split_off(max(@progress.open.size - 2, 0)), fresh: [] }
  while job.open.size + job.fresh.size < 2 and @begun < rule_count {
    job.fresh.push(@begun)
    @begun += 1
  }

  if job.open.is_empty() and job.fresh.is_empty() { none } else { job }
}

fn work_on<T: Owned>(
  take job: Job,
  begin: fn(Int) -> Inquiry,
  keep: fn(Study) -> T,
) -> Progress<T> {
  Job { open, fresh } = take job
  var progress = Progress<T> { open }
  for number in fresh {
    progress.advance(Case { number, inquiry: begin(number) }, keep)
  }

  while progress.closed.is_empty() {
    if progress.open.size == 1 {
      progress.open[0].inquiry.stroll_alone()
    } else {
      progress.open.edit_two(
        0,
        1,
        (edit one, edit other) => one.inquiry.stroll_with(edit other.inquiry),
      )
    }

    for case in take progress.open.take() { progress.advance(case, keep) }
  }

  progress
}

fn Progress.advance(edit self, take case: Case, keep: fn(Study) -> T) {
  fate = case.inquiry.advance() else return @open.push(case)
  Case { number, inquiry } = take case
  @closed.push((number, keep(inquiry.ended(fate))))
}
