// An ant on its grid.
import ./ant { Ant, Point }
import ./bench { Bench, Pacer }
import ./grid { Grid, OutOfMemory }
import ./lookout { Lookout }
import ./memo { Memo }
import ./patch { Crossing, Patch }
import ./rule { Rule }
import ./stroll { Stroll }
import ./tile { Layout }

// The memo has a balance, in steps' worth of time. It gains the steps that it recalls, and pays for
// each lookup. When it's overdrawn the ant takes a stroll, and then the memo gets another trial.
// These numbers affect the speed and the guess at a shape, but never the grid.
const hit_cost = 6
const miss_cost = 16
const trial_balance = 1 << 12
const max_balance = 1 << 18
const stroll_steps = 1 << 18

// If a move fails for lack of memory, it has changed no cell, and the walker can still be read.
pub type Walker {
  pub readonly rule: Rule,
  pub readonly grid: Grid,
  pub readonly ant: Ant = Ant {},
  pub readonly steps: Int = 0,
  // How many of those steps were looked up, and not walked.
  pub readonly recalled_steps: Int = 0,
  bench: Bench,
  memo: Memo,
  balance: Int = 4 * trial_balance,
}

pub fn Walker.new(take rule: Rule, grid_bytes: Int) -> Walker {
  layout = Layout.for_colors(rule.colors)
  Walker { grid: Grid.new(layout, grid_bytes), bench: Bench.new(rule), memo: Memo.new(), rule }
}

pub fn Walker.sight_kinds(self) -> Int { @bench.sight_kinds() }

// Has `walk` move the ant on the bench, again and again until it returns false. The ant is never on
// a wall when it's called.
pub fn Walker.walk_on_bench(edit self, walk: fn(edit Bench, edit Pacer) -> Bool) {
  var goes_on = true
  while goes_on {
    var stroll = Stroll.new(@ant, @steps)
    while goes_on {
      is_in_field = stroll.make_way(edit @bench, edit @grid) catch problem {
        @finish(stroll)
        fail problem
      }

      if not is_in_field { break }
      goes_on = walk(edit @bench, edit stroll.ant)
    }

    @finish(stroll)
  }
}

pub fn Walker.walk_to(edit self, last_step: Int) {
  var lookout = Lookout.until(last_step, last_step)
  if @steps < last_step { @travel(edit lookout) }
}

// Goes on until the lookout stops the ant, which takes at least one step.
pub fn Walker.travel(edit self, edit lookout: Lookout) {
  require @steps < lookout.last_step

  loop {
    match @jump_on(edit lookout) {
      :stopped => return
      :out_of_memory => fail OutOfMemory {}
      :overdrawn => {
        @take_stroll(min(lookout.last_step - @steps, stroll_steps))
        lookout.track.note_stroll()
        if lookout.stops_at(@ant.at, @steps) { return }
      }
    }
  }
}

// Why the ant has stopped jumping.
type Halt = stopped | overdrawn | out_of_memory

// Crosses one patch after another, each time the one that has the ant nearest its middle.
fn Walker.jump_on(edit self, edit lookout: Lookout) -> Halt {
  @grid.layout.as_constant(layout => {
    var at = @ant.at, entrance = bench.pose_of(@ant, patch.anchor_for(layout, at))
    var halt = Halt.stopped
    loop {
      @grid.tidy()
      crossing = @cross(layout, at, entrance, lookout.last_step) catch _ {
        halt = :out_of_memory
        break
      }

      at = crossing.hop.from(at)
      entrance = crossing.next_entrance
      @steps += crossing.hop.steps
      if @balance < 0 {
        halt = :overdrawn
        break
      }

      if lookout.stops_at(at, @steps) { break }
    }

    @ant = bench.ant_of(entrance, patch.anchor_for(layout, at))
    halt
  })
}

inline fn Walker.cross(
  edit self,
  layout: Layout,
  at: Point,
  entrance: bench.Pose,
  last_step: Int,
) -> Crossing {
  slots = @grid.patch_slots(patch.place_for(layout, at))
  before = Patch {
    tiles: [@grid.load(slots[0]), @grid.load(slots[1]), @grid.load(slots[2]), @grid.load(slots[3])],
    ant: entrance,
  }

  crossing = @recall_or_walk(layout, before, last_step - @steps)
  @grid.store(slots[0], crossing.tiles[0])
  @grid.store(slots[1], crossing.tiles[1])
  @grid.store(slots[2], crossing.tiles[2])
  @grid.store(slots[3], crossing.tiles[3])
  crossing
}

inline fn Walker.recall_or_walk(
  edit self,
  layout: Layout,
  before: Patch,
  steps_left: Int,
) -> Crossing {
  if @memo.recall(before) is some(known) and known.hop.steps <= steps_left {
    @recalled_steps += known.hop.steps
    @balance = min(@balance + known.hop.steps - hit_cost, max_balance)
    return known
  }

  @balance -= miss_cost
  limit = min(steps_left, patch.max_steps)
  crossing = before.cross(edit @bench, layout, limit)

  // One that the caller's limit may have cut short is true, but would make later jumps short too.
  if crossing.hop.steps < limit or limit == patch.max_steps { @memo.remember(before, crossing) }
  crossing
}

// It stops early at the edge of the bench, or at a page that there's no memory for.
fn Walker.take_stroll(edit self, limit: Int) {
  end = @steps + limit
  var stroll = Stroll.new(@ant, @steps)
  while stroll.ant.steps < end and (stroll.make_way(edit @bench, edit @grid) catch _ { false }) {
    @bench.run(edit stroll.ant, end - stroll.ant.steps)
  }

  @finish(stroll)
  @balance = trial_balance
}

fn Walker.finish(edit self, take stroll: Stroll) {
  @steps = stroll.ant.steps
  @ant = stroll.finish(edit @bench, edit @grid)
  @grid.tidy()
}
