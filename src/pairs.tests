// Takes a job if a core is free, or else has one of the busy cores hand back its job.
type Move = take_job | finish(core: u8, closes_both: Bool)

type FewCores = Int where 1 <= it <= 3

// In a test, `work_through` finishes each job before the next, so this plays the cores' parts.
test "cores that overlap keep to their seats, and none waits for one" (
  cores: FewCores,
  has_pairs: Bool,
  moves: List<Move>,
) {
  crew = Crew { cores, ants_each: if has_pairs { 2 } else { 1 } }
  (rule, memory) = (Rule.parse("RL"), 1 << 30)
  budget = Budget.shared(memory, crew.seats())
  var agenda = Agenda<Int> { crew, memory, budget, progress: Progress<Int> {} }, busy = List<Job>()
  for move in moves {
    match move {
      :take_job if busy.size < cores => {
        job = agenda.next_job(1000) else panic("there are rules left")
        expect job.open.size + job.fresh.size == crew.ants_each
        busy.push(job)
      }
      :finish(core, closes_both) if not busy.is_empty() => {
        job = busy.remove(core % busy.size)
        var progress = Progress<Int> {}
        for number in job.open.map(case => case.number) + job.fresh {
          if closes_both or progress.closed.is_empty() {
            progress.closed.push((number, number))
          } else {
            progress.open.push(Case { number, inquiry: Inquiry.new(rule, 0, job.budget) })
          }
        }

        agenda.take_back(progress)
      }
      else => {}
    }

    under_way = agenda.progress.open.size + busy.sum(job => job.open.size + job.fresh.size)
    expect under_way <= crew.seats()
    expect under_way + agenda.progress.closed.size == agenda.begun
  }
}
