// Follows an ant until its fate is proved, or its steps or its memory run out.
import ./budget { Budget }
import ./grid { OutOfMemory }
import ./lookout { Lookout }
import ./repeat { Repeat }
import ./rule { Rule }
import ./scout { scout }
import ./shape { Shape }
import ./walker { Outing, Walker }

pub type Fate = repeats(Repeat) | open(Shape) | out_of_memory

// The walker is left where the study ended.
pub data Study { walker: Walker, fate: Fate }

pub fn study(take rule: Rule, steps: Size, budget: Budget) -> Study {
  var inquiry = Inquiry.new(rule, steps, budget)
  loop {
    if inquiry.advance() is some(fate) { return inquiry.ended(fate) }
    inquiry.stroll_alone()
  }
}

// Returns how many steps to watch, for an ant of this age. Watching is slow, so it's a small share.
pub fn window(age: Size, budget: Budget) -> Int { min(max(age / 16, 512), 2 * budget.max_period) }

// A study that's under way. It pauses at each stroll that would be faster with another ant's.
pub type Inquiry {
  walker: Walker,
  lookout: Lookout,
  steps: Size,
  budget: Budget,
  outing: Outing? = none,
}

pub fn Inquiry.new(take rule: Rule, steps: Size, budget: Budget) -> Inquiry {
  last_look = max(steps - window(steps, budget), 0)
  Inquiry {
    walker: Walker.new(rule, budget.grid_bytes),
    lookout: Lookout { last_step: last_look, due_age: 0, due_distance: 64, next_note: 1 },
    steps,
    budget,
  }
}

// Returns the ant's fate, or none if it has paused.
pub fn Inquiry.advance(edit self) -> Fate? {
  @follow() catch OutOfMemory(_) { some(Fate.out_of_memory) }
}

pub fn Inquiry.ended(take self, fate: Fate) -> Study { Study { walker: take @walker, fate } }

pub fn Inquiry.stroll_alone(edit self) {
  edit outing = @outing else panic("the inquiry hasn't paused")
  @walker.stroll_alone(edit outing)
}

// Goes on with both strolls until either is over.
pub fn Inquiry.stroll_with(edit self, edit other: Inquiry) {
  edit outing = @outing else panic("the inquiry hasn't paused")
  edit others = other.outing else panic("the other inquiry hasn't paused")
  @walker.stroll_with(edit outing, edit other.walker, edit others)
}

// The scout is sent out whenever the ant is twice as old or half as far out again, so a highway is
// caught before it has eaten much memory. It also has the last steps.
fn Inquiry.follow(edit self) -> Fate? {
  last_look = @lookout.last_step
  while @walker.steps < last_look {
    if not @travel() { return none }

    reach = @walker.ant.at.distance()
    length = min(window(@walker.steps, @budget), last_look - @walker.steps)
    if scout(edit @walker, length, @budget.lap_bytes) is some(found) { return :repeats(found) }
    @lookout.due_age = 2 * @walker.steps
    @lookout.due_distance = max(@lookout.due_distance, reach * 3 / 2)
    @lookout.set_out(@walker.ant.at, @walker.steps)
  }

  if scout(edit @walker, @steps - last_look, @budget.lap_bytes) is some(found) {
    return :repeats(found)
  }

  @walker.walk_to(@steps)
  :open(shape.guess(@walker.grid, @lookout.track, @steps))
}

// Returns true once the lookout stops the ant, or false to pause.
fn Inquiry.travel(edit self) -> Bool {
  loop {
    if @outing is none { @outing = @walker.jump_on(edit @lookout) }
    var outing = @outing.take() else return true
    if @walker.likes_company() and @walker.can_stroll_on(edit outing) {
      @outing = outing
      return false
    }

    @walker.stroll_alone(edit outing)
    if @walker.end_stroll(outing, edit @lookout) { return true }
  }
}
