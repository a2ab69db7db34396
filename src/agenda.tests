import ./setup { sighted }

// What a core, or the thread that delivers, does next. `core` picks one of those that are at work.
type Move =
  | add(count: u8)
  | sign_on
  | begin(core: u8)
  | finish(core: u8, outcome: Outcome)
  | sign_off(core: u8)
  | deliver

type Outcome = known | needs_core | needs_all
type FewCores = Int where 1 <= it <= 3

// This stands for task `number`'s sighting, which is told by its steps.
fn sighting_for(number: Size) -> Sighting {
  sighted(Rule.of_turns([:right, :left, :right]), number)
}

// `busy` has the tasks of each core that's at work.
type Play {
  agenda: Agenda = Agenda.new(),
  seating: Seating,
  busy: List<List<Task>> = [],
  added: Int = 0,
  known: Set<Int> = Set(),
  delivered: Int = 0,
}

fn Play.settle(edit self, task: Task) {
  @agenda.hand_in(task.number, sighting_for(task.number))
  expect @known.add(task.number)
}

fn Play.make(edit self, move: Move) {
  match move {
    :add(count) => {
      @agenda.add(List.filled(count % 12, Rule.of_turns([:right])), @seating)
      @added += count % 12
    }
    :sign_on => if @agenda.sign_on() { @busy.push([]) }
    :deliver => {
      for sighting in @agenda.take_ready() {
        expect sighting.steps == @delivered
        @delivered += 1
      }

      // Nothing that's ready is held back.
      expect not @known.has(@delivered)
      if @agenda.next_for_all() is some(task) {
        expect @busy.is_empty()
        @settle(task)
      }
    }
    _ if @busy.is_empty() => {}
    :begin(core) => if @busy[core % @busy.size].size < @seating.seats_each {
      task = @agenda.next_for_core() else @agenda.next_task() else return
      @busy[core % @busy.size].push(task)
    }
    :finish(core, outcome) => {
      task = @busy[core % @busy.size].pop() else return
      match outcome {
        :known => @settle(task)
        :needs_core => @agenda.retry(task, :core)
        :needs_all => @agenda.retry(task, :all)
      }
    }
    :sign_off(core) => if @busy[core % @busy.size].is_empty() {
      @busy.remove(core % @busy.size)
      @agenda.sign_off()
    }
  }

  expect @busy.size <= @seating.cores and @agenda.backlog() == @added - @delivered
}

test "however cores overlap, each sighting comes once, in order, as soon as it's ready" (
  cores: FewCores,
  has_pairs: Bool,
  moves: List<Move>,
) {
  var play = Play { seating: Seating { cores, seats_each: if has_pairs { 2 } else { 1 } } }
  for move in [Move.add(11), :sign_on, :sign_on, :begin(0), :begin(1)] + moves { play.make(move) }

  // From wherever that has left it, the work can be finished.
  ending: List<Move> = [
    :sign_on,
    :begin(0),
    :finish(0, :known),
    :finish(0, :known),
    :sign_off(0),
    :deliver,
  ]
  for _ in 0..play.added + cores + 1 {
    for move in ending { play.make(move) }
  }

  expect play.delivered == play.added
}

test "an ant that needs all of the memory has its turn after one more task for each seat" {
  var agenda = Agenda.new()
  agenda.add(List.filled(20, Rule.of_turns([:right])), Seating { cores: 2, seats_each: 2 })
  expect agenda.sign_on()
  agenda.retry(agenda.next_task() else panic("there are 20"), :all)
  for _ in 0..4 { expect agenda.next_task() is not none }
  expect agenda.next_task() is none and not agenda.sign_on()

  expect agenda.next_for_all() is none
  agenda.sign_off()
  expect agenda.next_for_all()?.number == 0
  expect agenda.next_task()?.number == 5
}
