// Follows an ant until its fate is proved, or its steps or its memory run out.
import ./beginning { Milestone }
import ./bench
import ./budget { Budget }
import ./grid { OutOfMemory }
import ./lookout { Lookout }
import ./repeat { Repeat }
import ./rule { Rule }
import ./scout { scout }
import ./shape { Shape }
import ./trace
import ./walker { Outing, Walker }

pub type Fate = repeats(Repeat) | open(Shape) | out_of_memory

// A highway or a loop has to be true from this step on. The other fates promise nothing.
pub spec fn Fate.is_true_of(self, rule: Rule, steps: Int) -> Bool {
  if self is :repeats(found) { found.is_true_of(rule, steps) }
}

// The walker is left where the study ended. `settled` stays there, if the walker is taken further.
pub type Study {
  pub readonly walker: Walker,
  pub readonly fate: Fate,
  pub readonly settled: Milestone,
  pub readonly budget: Budget,
  pub readonly longest_period: Int,  // No longer one was looked for.
}
  // The grid and the ant are just as single steps would leave them, even if memory ran out.
  claim @walker.is_true()
  claim @fate.is_true_of(@walker.rule, @walker.steps)
  claim @settled.is_true_of(@walker.rule) and @fate.is_true_of(@walker.rule, @settled.steps)

// Takes the ant further, whatever its fate.
pub fn Study.walk_to(edit self, steps: Size) {
  claim @walker.rule == old @walker.rule

  @walker.walk_to(steps)
}

pub fn study(take rule: Rule, steps: Size, budget: Budget) -> Study {
  claim result.walker.rule == rule

  var inquiry = Inquiry.new(rule, steps, budget)
  loop {
    if inquiry.advance() is some(fate) { return inquiry.ended(fate) }
    inquiry.stroll_alone()
  }
}

// Returns how many steps to watch, for an ant of this age. Watching is slow, so it's a small share.
fn window(age: Size, max_period: Int) -> Int { min(max(age / 16, 512), 2 * max_period) }

// Returns how many steps are watched at the end of a study.
fn last_window(steps: Size, max_period: Int) -> Int { min(window(steps, max_period), steps) }

// Returns the longest period that a study looks for. Two laps have to be watched to see one.
pub fn longest_period(steps: Size, max_period: Int) -> Int {
  claim result == min(min(max(steps / 32, 256), steps / 2), max_period)

  last_window(steps, max_period) / 2
}

// A study that's under way. It pauses at each stroll that would be faster with another ant's.
pub type Inquiry {
  walker: Walker,
  lookout: Lookout,
  steps: Size,
  budget: Budget,
  outing: Outing? = none,
}
  claim if @outing is some(outing) { @walker.is_true_on(outing) } else { @walker.is_true() }

pub spec fn Inquiry.can_end_with(self, fate: Fate) -> Bool {
  @outing is none and fate.is_true_of(@walker.rule, @walker.steps)
}

pub fn Inquiry.new(take rule: Rule, steps: Size, budget: Budget) -> Inquiry {
  claim result.walker.rule == rule

  // The last look has two laps of the longest period, and is within the last sixteenth or 512
  // steps.
  claim steps - result.lookout.last_step >= 2 * longest_period(steps, budget.max_period)
  claim steps - result.lookout.last_step <= max(steps / 16, 512)

  watched = last_window(steps, budget.max_period)
  fitted = budget.with_trace(trace.bytes_for(bench.sight_kinds(rule), watched))
  last_look = steps - watched
  Inquiry {
    walker: Walker.new(rule, fitted.grid_bytes),
    lookout: Lookout { last_step: last_look, due_age: 0, due_distance: 64, next_note: 1 },
    steps,
    budget: fitted,
  }
}

// Returns the ant's fate, or none if it has paused.
pub fn Inquiry.advance(edit self) -> Fate? {
  claim @walker.rule == old @walker.rule
  claim if result is some(fate) { @can_end_with(fate) }

  @follow() catch OutOfMemory(_) { some(Fate.out_of_memory) }
}

pub fn Inquiry.ended(take self, fate: Fate) -> Study {
  proved require @can_end_with(fate)
  claim result.walker.rule == @walker.rule
  claim result.longest_period == longest_period(@steps, @budget.max_period)

  settled = Milestone { steps: @walker.steps, at: @walker.ant.at }
  longest = longest_period(@steps, @budget.max_period)
  Study { walker: take @walker, fate, settled, budget: @budget, longest_period: longest }
}

pub fn Inquiry.stroll_alone(edit self) {
  claim @walker.rule == old @walker.rule

  edit outing = @outing else panic("the inquiry hasn't paused")
  @walker.stroll_alone(edit outing)
}

// Goes on with both strolls until either is over.
pub fn Inquiry.stroll_with(edit self, edit other: Inquiry) {
  edit outing = @outing else panic("the inquiry hasn't paused")
  edit others = other.outing else panic("the other inquiry hasn't paused")
  @walker.stroll_with(edit outing, edit other.walker, edit others)
}

// The scout is sent out whenever the ant is twice as old or half as far out again, so a highway is
// caught before it has eaten much memory. It also has the last steps.
fn Inquiry.follow(edit self) -> Fate? {
  claim @walker.rule == old @walker.rule
  claim if fails { @outing is none } else if result is some(fate) { @can_end_with(fate) }

  last_look = @lookout.last_step
  while @outing is not none or @walker.steps < last_look {
    if not @travel() { return none }

    reach = @walker.ant.at.distance()
    length = min(window(@walker.steps, @budget.max_period), last_look - @walker.steps)
    if scout(edit @walker, edit @lookout.track, length, @budget.watch_bytes) is some(found) {
      return :repeats(found)
    }

    @lookout.due_age = 2 * @walker.steps
    @lookout.due_distance = max(@lookout.due_distance, reach * 3 / 2)
    @lookout.set_out(@walker.ant.at, @walker.steps)
  }

  steps_left = @steps - last_look
  if scout(edit @walker, edit @lookout.track, steps_left, @budget.watch_bytes) is some(found) {
    return :repeats(found)
  }

  // The guess goes by the whole walk, so the track is kept up to the last step.
  @lookout = Lookout { ..Lookout.until(@steps, @steps), track: @lookout.track }
  @lookout.set_out(@walker.ant.at, @walker.steps)
  if @walker.steps < @steps { @walker.travel(edit @lookout) }
  :open(shape.guess(@walker.grid, @lookout.track, @steps))
}

// Returns true once the lookout stops the ant, or false to pause.
fn Inquiry.travel(edit self) -> Bool {
  claim @walker.rule == old @walker.rule
  claim if fails or result { @outing is none }

  loop {
    if @outing is none { @outing = @walker.jump_on(edit @lookout) }
    var outing = @outing.take() else return true
    if @walker.likes_company() and @walker.can_stroll_on(edit outing) {
      @outing = outing
      return false
    }

    @walker.stroll_alone(edit outing)
    if @walker.end_stroll(outing, edit @lookout) { return true }
  }
}
