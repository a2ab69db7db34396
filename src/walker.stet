// An ant on its grid.
part leaping

import ./ant { Ant, Bounds, Point }
import ./balance { Swing }
import ./bench { Bench, Pacer }
import ./grid { Grid, OutOfMemory, Socket }
import ./history
import ./leap { Leap, Leaps, Square }
import ./lookout { Lookout }
import ./memo { Memo }
import ./page
import ./patch { Crossing, Patch }
import ./rule { Rule }
import ./stroll { Stroll }
import ./tile { Layout }

// A run of jumps is cut off here, since an ant may never leave its square.
const max_jumps = 64

const stroll_steps = 1 << 18

// If a move fails for lack of memory, it has changed no cell, and the walker can still be read.
pub type Walker {
  pub readonly rule: Rule,
  pub readonly grid: Grid,
  pub readonly ant: Ant = Ant {},
  pub readonly steps: Int = 0,
  // How many of those steps were looked up, and not walked.
  pub readonly recalled_steps: Int = 0,
  bench: Bench,
  memo: Memo,
  leaps: Leaps,
  balance: Int = 4 * balance.trial,
}

pub fn Walker.new(take rule: Rule, grid_bytes: Int) -> Walker {
  layout = Layout.for_colors(rule.colors)
  Walker {
    grid: Grid.new(layout, grid_bytes),
    bench: Bench.new(rule),
    memo: Memo.new(),
    leaps: Leaps.new(),
    rule,
  }
}

pub fn Walker.sight_kinds(self) -> Int { @bench.sight_kinds() }

// Has `walk` move the ant on the bench, again and again until it returns false. The ant is never on
// a wall when it's called.
pub fn Walker.walk_on_bench(edit self, walk: fn(edit Bench, edit Pacer) -> Bool) {
  var goes_on = true
  while goes_on {
    var stroll = Stroll.new(@ant, @steps)
    while goes_on {
      is_in_field = stroll.make_way(edit @bench, edit @grid) catch problem {
        @finish(stroll)
        fail problem
      }

      if not is_in_field { break }
      goes_on = walk(edit @bench, edit stroll.ant)
    }

    @finish(stroll)
  }
}

pub fn Walker.walk_to(edit self, last_step: Int) {
  var lookout = Lookout.until(last_step, last_step)
  if @steps < last_step { @travel(edit lookout) }
}

// Goes on until the lookout stops the ant, which takes at least one step.
pub fn Walker.travel(edit self, edit lookout: Lookout) {
  require @steps < lookout.last_step

  while @jump_on(edit lookout) is some(begun) {
    var outing = begun
    @stroll_alone(edit outing)
    if @end_stroll(outing, edit lookout) { return }
  }
}

// A stroll that the ant has begun, and the step at which it ends. The walker can't be read or moved
// in any other way until it's passed to `end_stroll`.
pub type Outing { stroll: Stroll, last_step: Int }

// Jumps and leaps until the lookout stops the ant, or else until it has to begin a stroll.
pub fn Walker.jump_on(edit self, edit lookout: Lookout) -> Outing? {
  loop {
    @grid.tidy()
    @leaps.enter(@grid.sweeps + @memo.losses)
    match @move_within(everywhere, leap.levels, edit lookout) {
      :going | :outside => {}
      :stopped => return none
      :out_of_memory => fail OutOfMemory {}
      :overdrawn => break
    }
  }

  Outing {
    stroll: Stroll.new(@ant, @steps),
    last_step: min(@steps + stroll_steps, lookout.last_step),
  }
}

// How a move has ended. The ant is `outside` if it can't go on within the tiles that it was given.
type Halt = going | outside | stopped | overdrawn | out_of_memory

const everywhere = Bounds {
  low: Point { x: Int.min_value(), y: Int.min_value() },
  high: Point { x: Int.max_value(), y: Int.max_value() },
}

// Crosses one patch after another, each time the one that has the ant nearest its middle.
fn Walker.jump_within(edit self, tiles: Bounds, edit lookout: Lookout) -> Halt {
  @grid.layout.as_constant(layout => {
    var at = @ant.at, entrance = bench.pose_of(@ant, patch.anchor_for(layout, at))
    var halt = Halt.going
    for _ in 0..max_jumps {
      place = patch.place_for(layout, at)
      if not (tiles.low.x <= place.x < tiles.high.x and tiles.low.y <= place.y < tiles.high.y) {
        halt = :outside
        break
      }

      crossing = @cross(layout, at, entrance, lookout.last_step) catch _ {
        halt = :out_of_memory
        break
      }

      at = crossing.hop.from(at)
      entrance = crossing.next_entrance
      @steps += crossing.hop.steps
      @leaps.hops.push(crossing.hop)
      if @balance < 0 {
        halt = :overdrawn
        break
      }

      if lookout.stops_at(at, @steps) {
        halt = :stopped
        break
      }
    }

    @ant = bench.ant_of(entrance, patch.anchor_for(layout, at))
    halt
  })
}

inline fn Walker.cross(
  edit self,
  layout: Layout,
  at: Point,
  entrance: bench.Pose,
  last_step: Int,
) -> Crossing {
  slots = @grid.patch_slots(patch.place_for(layout, at))
  before = Patch {
    tiles: [@grid.load(slots[0]), @grid.load(slots[1]), @grid.load(slots[2]), @grid.load(slots[3])],
    ant: entrance,
  }

  crossing = @recall_or_walk(layout, before, last_step - @steps)
  @grid.store(slots[0], crossing.tiles[0])
  @grid.store(slots[1], crossing.tiles[1])
  @grid.store(slots[2], crossing.tiles[2])
  @grid.store(slots[3], crossing.tiles[3])
  crossing
}

inline fn Walker.recall_or_walk(
  edit self,
  layout: Layout,
  before: Patch,
  steps_left: Int,
) -> Crossing {
  if @memo.recall(before) is some(known) and known.hop.steps <= steps_left {
    @recalled_steps += known.hop.steps
    @balance = balance.after_recalling(@balance, known.hop)
    return known
  }

  @balance -= balance.miss_cost
  limit = min(steps_left, patch.max_steps)
  crossing = before.cross(edit @bench, layout, limit)

  // One that the caller's limit may have cut short is true, but would make later jumps short too.
  if crossing.hop.steps < limit or limit == patch.max_steps { @memo.remember(before, crossing) }
  crossing
}

// A stroll ends early at the edge of the bench, or at a page that there's no memory for.
pub fn Walker.can_stroll_on(edit self, edit outing: Outing) -> Bool {
  outing.steps_left() > 0 and (outing.stroll.make_way(edit @bench, edit @grid) catch _ { false })
}

fn Outing.steps_left(self) -> Int { @last_step - @stroll.ant.steps }

pub fn Walker.stroll_alone(edit self, edit outing: Outing) {
  while @can_stroll_on(edit outing) { @bench.run(edit outing.stroll.ant, outing.steps_left()) }
}

pub fn Walker.likes_company(self) -> Bool { @bench.likes_company() }

// Walks two ants that like company until either's stroll is over.
pub fn Walker.stroll_with(edit self, edit outing: Outing, edit other: Walker, edit others: Outing) {
  while @can_stroll_on(edit outing) and other.can_stroll_on(edit others) {
    limit = min(outing.steps_left(), others.steps_left())
    bench.run_together(
      edit @bench,
      edit outing.stroll.ant,
      edit other.bench,
      edit others.stroll.ant,
      limit,
    )
  }
}

// Returns whether the lookout stops the ant here.
pub fn Walker.end_stroll(edit self, take outing: Outing, edit lookout: Lookout) -> Bool {
  @finish(take outing.stroll)
  @balance = balance.trial
  lookout.track.note_stroll()
  lookout.stops_at(@ant.at, @steps)
}

fn Walker.finish(edit self, take stroll: Stroll) {
  @steps = stroll.ant.steps
  @ant = stroll.finish(edit @bench, edit @grid)
  @grid.tidy()
}
