// What's kept of a study, once its grid has been freed.
import ./ant { Ant }
import ./beginning { Milestone }
import ./picture { Picture }
import ./rule { Rule }
import ./study { Fate, Study }

pub type Sighting {
  pub readonly rule: Rule,
  pub readonly fate: Fate,
  pub readonly longest_period: Int,  // No longer one was looked for.
  // Every highway or loop has one, unless there was no room to find it.
  pub readonly beginning: Milestone?,
  pub readonly steps: Int,
  pub readonly recalled_steps: Int,
  pub readonly ant: Ant,
  pub readonly picture: Picture?,
}
  claim @fate.is_true_of(@rule, @steps)
  // The ant repeats for ever from its beginning, and doesn't from one step sooner.
  claim if @beginning is some(first) {
    @fate is :repeats(found) and first.is_beginning_of(@rule, found)
  }

// Frees the study's grid, and then uses the same memory to find when any repeat began.
pub fn Sighting.of(take done: Study, take picture: Picture?) -> Sighting {
  claim result.rule == done.walker.rule and result.fate == done.fate
  claim result.steps == done.walker.steps and result.ant == done.walker.ant
  claim result.longest_period == done.longest_period

  var sighting = Sighting {
    rule: done.walker.rule,
    fate: done.fate,
    longest_period: done.longest_period,
    beginning: none,
    steps: done.walker.steps,
    recalled_steps: done.walker.recalled_steps,
    ant: done.walker.ant,
    picture,
  }

  (proved, bytes) = (done.settled, done.budget.bytes())
  drop(take done)
  if sighting.fate is :repeats(found) {
    sighting.beginning = beginning.find(sighting.rule, found, proved, bytes)
  }

  sighting
}

pub fn Sighting.lacks_beginning(self) -> Bool { @fate is :repeats(_) and @beginning is none }

// Whether more memory might tell more.
pub fn Sighting.lacks_room(self) -> Bool { @fate is :out_of_memory or @lacks_beginning() }
