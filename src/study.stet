// Follows an ant until its fate is proved, or its steps or its memory run out.
import ./budget { Budget }
import ./grid { OutOfMemory }
import ./lookout { Lookout }
import ./repeat { Repeat }
import ./rule { Rule }
import ./scout { scout }
import ./shape { Shape }
import ./walker { Walker }

pub type Fate = repeats(Repeat) | open(Shape) | out_of_memory

// The walker is left where the study ended.
pub data Study { walker: Walker, fate: Fate }

pub fn study(take rule: Rule, steps: Size, budget: Budget) -> Study {
  var walker = Walker.new(rule, budget.grid_bytes)
  fate = follow(edit walker, steps, budget) catch OutOfMemory(_) { Fate.out_of_memory }
  Study { walker, fate }
}

// Returns how many steps to watch, for an ant of this age. Watching is slow, so it's a small share.
pub fn window(age: Size, budget: Budget) -> Int { min(max(age / 16, 512), 2 * budget.max_period) }

// The scout is sent out whenever the ant is twice as old or half as far out again, so a highway is
// caught before it has eaten much memory. It also has the last steps.
fn follow(edit walker: Walker, steps: Size, budget: Budget) -> Fate {
  last_look = max(steps - window(steps, budget), 0)
  var lookout = Lookout { last_step: last_look, due_age: 0, due_distance: 64, next_note: 0 }
  while walker.steps < last_look {
    lookout.set_out(walker.ant.at, walker.steps)
    walker.travel(edit lookout)

    reach = walker.ant.at.distance()
    length = min(window(walker.steps, budget), last_look - walker.steps)
    if scout(edit walker, length, budget.lap_bytes) is some(found) { return :repeats(found) }
    lookout.due_age = 2 * walker.steps
    lookout.due_distance = max(lookout.due_distance, reach * 3 / 2)
  }

  if scout(edit walker, steps - last_look, budget.lap_bytes) is some(found) {
    return :repeats(found)
  }

  walker.walk_to(steps)
  :open(shape.guess(walker.grid, lookout.track, steps))
}
