// An ant on its grid.
part leaping

import ./ant { Ant, Bounds, Point }
import ./balance { Swing }
import ./bench { Bench, Pacer }
import ./grid { Grid, OutOfMemory, Socket }
import ./leap { Leap, Leaps, Square }
import ./lookout { Lookout }
import ./memo { Memo }
import ./page
import ./patch { Crossing, Patch }
import ./rule { Rule }
import ./stroll { Stroll }
import ./tile { Layout }

// A run of jumps is cut off here, since an ant may never leave its square.
const max_jumps = 64

const stroll_steps = 1 << 18

// If a move fails for lack of memory, it has changed no cell, and the walker can still be read.
pub type Walker {
  pub readonly rule: Rule,
  pub readonly grid: Grid,
  pub readonly ant: Ant = Ant {},
  pub readonly steps: Int = 0,
  // How many of those steps were looked up, and not walked.
  pub readonly recalled_steps: Int = 0,
  bench: Bench,
  memo: Memo,
  leaps: Leaps,
  balance: Int = 4 * balance.trial,
}

pub fn Walker.new(take rule: Rule, grid_bytes: Int) -> Walker {
  layout = Layout.for_colors(rule.colors)
  Walker {
    grid: Grid.new(layout, grid_bytes),
    bench: Bench.new(rule),
    memo: Memo.new(),
    leaps: Leaps.new(),
    rule,
  }
}

pub fn Walker.sight_kinds(self) -> Int { @bench.sight_kinds() }

// Has `walk` move the ant on the bench, again and again until it returns false. The ant is never on
// a wall when it's called.
pub fn Walker.walk_on_bench(edit self, walk: fn(edit Bench, edit Pacer) -> Bool) {
  var goes_on = true
  while goes_on {
    var stroll = Stroll.new(@ant, @steps)
    while goes_on {
      is_in_field = stroll.make_way(edit @bench, edit @grid) catch problem {
        @finish(stroll)
        fail problem
      }

      if not is_in_field { break }
      goes_on = walk(edit @bench, edit stroll.ant)
    }

    @finish(stroll)
  }
}

pub fn Walker.walk_to(edit self, last_step: Int) {
  var lookout = Lookout.until(last_step, last_step)
  if @steps < last_step { @travel(edit lookout) }
}

// Goes on until the lookout stops the ant, which takes at least one step.
pub fn Walker.travel(edit self, edit lookout: Lookout) {
  require @steps < lookout.last_step

  loop {
    @grid.tidy()
    @leaps.enter(@grid.sweeps + @memo.losses)
    match @move_within(everywhere, leap.levels, edit lookout) {
      :going | :outside => {}
      :stopped => return
      :out_of_memory => fail OutOfMemory {}
      :overdrawn => {
        @take_stroll(min(lookout.last_step - @steps, stroll_steps))
        lookout.track.note_stroll()
        if lookout.stops_at(@ant.at, @steps) { return }
      }
    }
  }
}

// How a move has ended. The ant is `outside` if it can't go on within the tiles that it was given.
type Halt = going | outside | stopped | overdrawn | out_of_memory

const everywhere = Bounds {
  low: Point { x: Int.min_value(), y: Int.min_value() },
  high: Point { x: Int.max_value(), y: Int.max_value() },
}

// Crosses one patch after another, each time the one that has the ant nearest its middle.
fn Walker.jump_within(edit self, tiles: Bounds, edit lookout: Lookout) -> Halt {
  @grid.layout.as_constant(layout => {
    var at = @ant.at, entrance = bench.pose_of(@ant, patch.anchor_for(layout, at))
    var halt = Halt.going
    for _ in 0..max_jumps {
      place = patch.place_for(layout, at)
      if not (tiles.low.x <= place.x < tiles.high.x and tiles.low.y <= place.y < tiles.high.y) {
        halt = :outside
        break
      }

      crossing = @cross(layout, at, entrance, lookout.last_step) catch _ {
        halt = :out_of_memory
        break
      }

      at = crossing.hop.from(at)
      entrance = crossing.next_entrance
      @steps += crossing.hop.steps
      @leaps.hops.push(crossing.hop)
      if @balance < 0 {
        halt = :overdrawn
        break
      }

      if lookout.stops_at(at, @steps) {
        halt = :stopped
        break
      }
    }

    @ant = bench.ant_of(entrance, patch.anchor_for(layout, at))
    halt
  })
}

inline fn Walker.cross(
  edit self,
  layout: Layout,
  at: Point,
  entrance: bench.Pose,
  last_step: Int,
) -> Crossing {
  slots = @grid.patch_slots(patch.place_for(layout, at))
  before = Patch {
    tiles: [@grid.load(slots[0]), @grid.load(slots[1]), @grid.load(slots[2]), @grid.load(slots[3])],
    ant: entrance,
  }

  crossing = @recall_or_walk(layout, before, last_step - @steps)
  @grid.store(slots[0], crossing.tiles[0])
  @grid.store(slots[1], crossing.tiles[1])
  @grid.store(slots[2], crossing.tiles[2])
  @grid.store(slots[3], crossing.tiles[3])
  crossing
}

inline fn Walker.recall_or_walk(
  edit self,
  layout: Layout,
  before: Patch,
  steps_left: Int,
) -> Crossing {
  if @memo.recall(before) is some(known) and known.hop.steps <= steps_left {
    @recalled_steps += known.hop.steps
    @balance = balance.after_recalling(@balance, known.hop)
    return known
  }

  @balance -= balance.miss_cost
  limit = min(steps_left, patch.max_steps)
  crossing = before.cross(edit @bench, layout, limit)

  // One that the caller's limit may have cut short is true, but would make later jumps short too.
  if crossing.hop.steps < limit or limit == patch.max_steps { @memo.remember(before, crossing) }
  crossing
}

// It stops early at the edge of the bench, or at a page that there's no memory for.
fn Walker.take_stroll(edit self, limit: Int) {
  end = @steps + limit
  var stroll = Stroll.new(@ant, @steps)
  while stroll.ant.steps < end and (stroll.make_way(edit @bench, edit @grid) catch _ { false }) {
    @bench.run(edit stroll.ant, end - stroll.ant.steps)
  }

  @finish(stroll)
  @balance = balance.trial
}

fn Walker.finish(edit self, take stroll: Stroll) {
  @steps = stroll.ant.steps
  @ant = stroll.finish(edit @bench, edit @grid)
  @grid.tidy()
}
