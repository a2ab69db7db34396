// An ant on its grid.
part leaping, proofs/walker

import ./ant { Ant, Bounds, Point }
import ./balance { Swing }
import ./bench { Bench }
import ./grid { Grid, Socket, area_of_square, corner_of_square }
import ./history {
  Area, Cell, View, ant_at, cell_of, color_at, moved, place_of, seen_from, stays_within,
}
import ./leap { Era, Leap, Leaps, Setting, Square }
import ./lookout { Lookout }
import ./memo { Memo }
import ./page
import ./patch { Crossing, Patch }
import ./rule { Rule }
import ./shape { Track }
import ./stroll { Stroll, is_at_rest, true_stroll_can_walk, walked_stroll_is_true }
import ./tile { Layout, Tile }
import ./trace { Trace }
import ./tree { Tree }

// A run of jumps is cut off here, since an ant may never leave its square.
const max_jumps = 64

const stroll_steps = 1 << 18

// It's stopped for lack of memory only between moves, and can then still be read.
pub type Walker {
  pub readonly rule: Rule,
  pub readonly grid: Grid,
  pub readonly ant: Ant = Ant {},
  pub readonly steps: Int = 0,
  // How many of those steps were looked up, and not walked.
  pub readonly recalled_steps: Int = 0,
  bench: Bench,
  memo: Memo,
  leaps: Leaps,
  balance: Int = 4 * balance.trial,
  // The grid's trees at some time in the leaps' era, which say what their ids stand for.
  leaps_trees: ProofOnly<Tree>,
}
  claim @bench.rule == @rule and @rule.colors <= 1 << @grid.layout.bits
  claim is_memo_true(@memo.known(), @rule, @grid.layout)
  claim leap.are_true(@leaps.known, Setting {
    trees: @leaps_trees,
    layout: @grid.layout,
    rule: @rule,
  })
  claim @leaps.era.sweeps < @grid.sweeps
    or @leaps.era.sweeps == @grid.sweeps and @grid.tree().keeps_shared(@leaps_trees)

// Whether the grid and the ant are just as `steps` single steps from a blank grid would leave them.
pub spec fn Walker.is_true(self) -> Bool { is_at_rest(@bench, @grid, @ant, @steps) }

// The same, while the ant is out on a stroll.
pub spec fn Walker.is_true_on(self, outing: Outing) -> Bool { @is_true_with(outing.stroll) }

spec fn Walker.is_true_with(self, stroll: Stroll) -> Bool {
  stroll.is_true(@bench, @grid) and stroll.ant.steps >= @steps
}

// Whether this is the same ant, and no younger.
pub spec fn Walker.follows(self, earlier: Walker) -> Bool {
  @rule == earlier.rule and @steps >= earlier.steps
}

spec fn is_memo_true(known: [(Patch, Crossing)], rule: Rule, layout: Layout) -> Bool {
  every pair in known { pair.1.is_true(pair.0, rule, layout) }
}

pub fn Walker.new(take rule: Rule, grid_bytes: Int) -> Walker {
  claim result.is_true() and result.rule == rule and result.steps == 0

  layout = Layout.for_colors(rule.colors)
  grid = Grid.new(layout, grid_bytes)
  Walker {
    leaps_trees: proof_only(grid.tree()),
    grid,
    bench: Bench.new(rule),
    memo: Memo.new(),
    leaps: Leaps.new(),
    rule,
  }
}

// A point in an ant's life that its walker can go back to. It holds a copy of the grid.
pub type Bookmark { grid: Grid, ant: Ant, steps: Int, recalled_steps: Int }

pub spec fn Bookmark.is_true_of(self, rule: Rule) -> Bool {
  @steps >= 0 and place_of(@ant) == ant_at(rule, @steps) and @grid.shows(rule, @steps)
}

pub fn Walker.bookmark(self) -> Bookmark {
  proved require @is_true()
  claim result.is_true_of(@rule)

  Bookmark { grid: @grid, ant: @ant, steps: @steps, recalled_steps: @recalled_steps }
}

// The memo is kept. The leaps aren't, as their ids stand for other parts in the earlier grid.
pub fn Walker.go_back_to(edit self, bookmark: Bookmark) {
  require bookmark.grid.layout == @grid.layout
  proved require @is_true(), bookmark.is_true_of(@rule)
  claim @is_true() and @rule == old @rule

  // Freeing the later grid first means that there are never three.
  @grid = Grid.new(@grid.layout, 0)
  @grid = bookmark.grid
  (@ant, @steps, @recalled_steps) = (bookmark.ant, bookmark.steps, bookmark.recalled_steps)
  @leaps = Leaps.new()
  @leaps.enter(Era { sweeps: @grid.sweeps, losses: @memo.losses })
  @leaps_trees = proof_only(@grid.tree())
}

// Some steps to record. If it's `while_periodic`, it ends after a step that breaks the period.
pub data Stretch { steps: Int, while_periodic: Bool }

// Records one stretch after another, for as long as it `goes_on`. Both closures are given the size
// that the trace had before the stretch, which a wall or a note on the track may cut short.
pub fn Walker.watch(
  edit self,
  edit trace: Trace,
  edit track: Track,
  stretch_from: fn(Int) -> Stretch,
  goes_on: fn(Int, edit Trace) -> Bool,
) {
  proved require @is_true()
  claim @is_true() and @follows(old self)
  claim if fails { @grid.bytes_left() < 0 }

  var is_watching = true
  while is_watching {
    @grid.check_room()
    var stroll = @new_stroll()
    while is_watching {
      invariant @is_true_with(stroll) and @follows(old self)

      if not stroll.make_way(edit @bench, edit @grid) { break }
      seen = trace.size()
      stretch = stretch_from(seen)
      @record(edit stroll, Stretch { ..stretch, steps: track.allow(stretch.steps) }, edit trace)
      track.note(stroll.ant_cell())
      is_watching = goes_on(seen, edit trace)
    }

    @finish(stroll)
  }
}

fn Walker.new_stroll(self) -> Stroll {
  proved require @is_true()
  claim @is_true_with(result)

  Stroll.new(@ant, @steps)
}

fn Walker.record(edit self, edit stroll: Stroll, stretch: Stretch, edit trace: Trace) {
  proved require @is_true_with(stroll)
  claim @is_true_with(stroll) and @follows(old self)

  spec (before, earlier) = (stroll, @bench)
  proof true_stroll_can_walk(stroll, @bench, @grid)
  if stretch.while_periodic {
    @bench.record_while_periodic(edit stroll.ant, stretch.steps, edit trace)
  } else {
    @bench.record(edit stroll.ant, stretch.steps, edit trace)
  }

  proof walked_stroll_is_true(before, earlier, stroll, @bench, @grid)
}

pub fn Walker.walk_to(edit self, last_step: Int) {
  proved require @is_true()
  claim @is_true() and @follows(old self)

  var lookout = Lookout.until(last_step, last_step)
  if @steps < last_step { @travel(edit lookout) }
}

// Goes on until the lookout stops the ant, which takes at least one step.
pub fn Walker.travel(edit self, edit lookout: Lookout) {
  require @steps < lookout.last_step
  proved require @is_true()
  claim @is_true() and @follows(old self)

  while @jump_on(edit lookout) is some(begun) {
    var outing = begun
    @stroll_alone(edit outing)
    if @end_stroll(outing, edit lookout) { return }
  }
}

// A stroll that the ant has begun, and the step at which it ends. The walker can't be read or moved
// in any other way until it's passed to `end_stroll`.
pub type Outing { stroll: Stroll, last_step: Int }

// Jumps and leaps until the lookout stops the ant, or else until it has to begin a stroll.
pub fn Walker.jump_on(edit self, edit lookout: Lookout) -> Outing? {
  proved require @is_true()
  claim @is_true() and @follows(old self)
  claim if succeeds and result is some(outing) { @is_true_on(outing) }
  claim if fails { @grid.bytes_left() < 0 }

  loop {
    @grid.check_room()
    @grid.tidy()
    @enter_era()
    match @move_within(everywhere, leap.levels, edit lookout) {
      :going | :outside => {}
      :stopped => return none
      :overdrawn => break
    }
  }

  Outing { stroll: @new_stroll(), last_step: min(@steps + stroll_steps, lookout.last_step) }
}

inline fn Walker.enter_era(edit self) {
  claim @leaps.era.sweeps == @grid.sweeps
  claim identical(self, Walker { ..old self, leaps: @leaps, leaps_trees: @leaps_trees })

  proof if @leaps.era.sweeps == @grid.sweeps { known_leaps_are_true(self) }
  @leaps.enter(Era { sweeps: @grid.sweeps, losses: @memo.losses })
  @leaps_trees = proof_only(@grid.tree())
}

// How a move has ended. The ant is `outside` if it can't go on within the tiles that it was given.
type Halt = going | outside | stopped | overdrawn

const everywhere = Bounds {
  low: Point { x: Int.min_value(), y: Int.min_value() },
  high: Point { x: Int.max_value(), y: Int.max_value() },
}

// Whether the walker is true, and got here from the earlier one without reading outside the tiles.
spec fn Walker.has_moved_within(self, tiles: Bounds, earlier: Walker) -> Bool {
  @is_true()
    and @rule == earlier.rule
    and @leaps.era == earlier.leaps.era
    and @grid.is_in_era_of(earlier.grid)
    and stays_within(@rule, earlier.steps, @steps, area_of(@grid.layout, tiles))
}

spec fn area_of(layout: Layout, tiles: Bounds) -> Area {
  Area {
    low: layout.corner_of(cell_of(tiles.low)),
    end: layout.corner_of(moved(cell_of(tiles.high), Cell { x: 1, y: 1 })),
  }
}

// Crosses one patch after another, each time the one that has the ant nearest its middle.
fn Walker.jump_within(edit self, tiles: Bounds, edit lookout: Lookout) -> Halt {
  proved require @is_true()
  claim @has_moved_within(tiles, old self)

  @grid.layout.as_constant(layout => @jump_in_layout(layout, tiles, edit lookout))
}

inline fn Walker.jump_in_layout(
  edit self,
  layout: Layout,
  tiles: Bounds,
  edit lookout: Lookout,
) -> Halt {
  proved require @is_true(), layout == @grid.layout
  claim @has_moved_within(tiles, old self)

  var at = @ant.at, entrance = bench.pose_of(@ant, patch.anchor_for(layout, at))
  var halt = Halt.going
  for _ in 0..max_jumps {
    invariant @is_true_at(at, entrance, @steps)
      and @rule == old @rule
      and @grid.is_in_era_of(old @grid)
    invariant stays_within(@rule, old @steps, @steps, area_of(layout, tiles))

    place = patch.place_for(layout, at)
    if not (tiles.low.x <= place.x < tiles.high.x and tiles.low.y <= place.y < tiles.high.y) {
      halt = :outside
      break
    }

    crossing = @cross(layout, at, entrance, lookout.last_step)
    prove area_of(layout, tiles).holds(layout.area_of(cell_of(place), 2))
    at = crossing.hop.from(at)
    entrance = crossing.next_entrance
    @steps += crossing.hop.steps
    @leaps.hops.push(crossing.hop)
    if @balance < 0 {
      halt = :overdrawn
      break
    }

    if lookout.stops_at(at, @steps) {
      halt = :stopped
      break
    }
  }

  @ant = bench.ant_of(entrance, patch.anchor_for(layout, at))
  halt
}

// What `is_true` says, of an ant that's kept as its cell and its pose in the patch around it.
spec fn Walker.is_true_at(self, at: Point, entrance: bench.Pose, time: Int) -> Bool {
  cell_of(at) == ant_at(@rule, time).at
    and patch.is_entrance(entrance, @rule, @grid.layout, time)
    and @grid.shows(@rule, time)
    and patch.is_bare(@bench, @grid.layout)
}

inline fn Walker.cross(
  edit self,
  layout: Layout,
  at: Point,
  entrance: bench.Pose,
  last_step: Int,
) -> Crossing {
  proved require @is_true_at(at, entrance, @steps), layout == @grid.layout
  claim @rule == old @rule and @steps == old @steps and @grid.is_in_era_of(old @grid)
  claim result.follows(@rule, layout, @steps)
    and @grid.shows(@rule, @steps + result.hop.steps)
    and patch.is_bare(@bench, layout)

  spec place = patch.place_around(layout, cell_of(at))
  slots = @grid.patch_slots(patch.place_for(layout, at))
  before = Patch {
    tiles: [@grid.load(slots[0]), @grid.load(slots[1]), @grid.load(slots[2]), @grid.load(slots[3])],
    ant: entrance,
  }

  spec earlier = @grid
  proof loaded_tiles_are_true(@grid, @rule, @steps, place, before.tiles)
  crossing = @recall_or_walk(layout, before, last_step - @steps)
  @grid.store(slots[0], crossing.tiles[0])
  @grid.store(slots[1], crossing.tiles[1])
  @grid.store(slots[2], crossing.tiles[2])
  @grid.store(slots[3], crossing.tiles[3])
  proof stored_tiles_are_true(
    earlier,
    @grid,
    @rule,
    @steps,
    @steps + crossing.hop.steps,
    place,
    crossing.tiles,
  )
  crossing
}

inline fn Walker.recall_or_walk(
  edit self,
  layout: Layout,
  before: Patch,
  steps_left: Int,
) -> Crossing {
  proved require before.is_met_at(@rule, layout, @steps),
    patch.is_bare(@bench, layout),
    layout == @grid.layout
  claim result.follows(@rule, layout, @steps) and patch.is_bare(@bench, layout)
  claim @rule == old @rule and @steps == old @steps and identical(@grid, old @grid)

  if @memo.recall(before) is some(known) and known.hop.steps <= steps_left {
    @recalled_steps += known.hop.steps
    @balance = balance.after_recalling(@balance, known.hop)
    return known
  }

  @balance -= balance.miss_cost
  limit = min(steps_left, patch.max_steps)
  crossing = before.cross(edit @bench, layout, limit)

  // One that the caller's limit may have cut short is true, but would make later jumps short too.
  if crossing.hop.steps < limit or limit == patch.max_steps { @memo.remember(before, crossing) }
  crossing
}

// A stroll ends early at the edge of the bench.
pub fn Walker.can_stroll_on(edit self, edit outing: Outing) -> Bool {
  proved require @is_true_on(outing)
  claim @is_true_on(outing) and @follows(old self)

  outing.steps_left() > 0 and outing.stroll.make_way(edit @bench, edit @grid)
}

fn Outing.steps_left(self) -> Int { @last_step - @stroll.ant.steps }

pub fn Walker.stroll_alone(edit self, edit outing: Outing) {
  proved require @is_true_on(outing)
  claim @is_true_on(outing) and @follows(old self)

  while @can_stroll_on(edit outing) {
    spec (before, earlier) = (outing.stroll, @bench)
    proof true_stroll_can_walk(before, earlier, @grid)
    @bench.run(edit outing.stroll.ant, outing.steps_left())
    proof walked_stroll_is_true(before, earlier, outing.stroll, @bench, @grid)
  }
}

pub fn Walker.likes_company(self) -> Bool { @bench.likes_company() }

// Walks two ants that like company until either's stroll is over.
pub fn Walker.stroll_with(edit self, edit outing: Outing, edit other: Walker, edit others: Outing) {
  proved require @is_true_on(outing), other.is_true_on(others)
  claim @is_true_on(outing) and @follows(old self)
  claim other.is_true_on(others) and other.follows(old other)

  while @can_stroll_on(edit outing) and other.can_stroll_on(edit others) {
    spec (before, earlier) = (outing.stroll, @bench)
    spec (others_before, others_earlier) = (others.stroll, other.bench)

    // Each ant is on its own bench, so the same reasons hold for both.
    proof {
      true_stroll_can_walk(before, earlier, @grid)
      true_stroll_can_walk(others_before, others_earlier, other.grid)
    }

    limit = min(outing.steps_left(), others.steps_left())
    bench.run_together(
      edit @bench,
      edit outing.stroll.ant,
      edit other.bench,
      edit others.stroll.ant,
      limit,
    )

    // Both have taken single steps.
    proof {
      walked_stroll_is_true(before, earlier, outing.stroll, @bench, @grid)
      walked_stroll_is_true(others_before, others_earlier, others.stroll, other.bench, other.grid)
    }
  }
}

// Returns whether the lookout stops the ant here.
pub fn Walker.end_stroll(edit self, take outing: Outing, edit lookout: Lookout) -> Bool {
  proved require @is_true_on(outing)
  claim @is_true() and @follows(old self)

  @finish(take outing.stroll)
  @balance = balance.trial
  lookout.track.note_stroll()
  lookout.stops_at(@ant.at, @steps)
}

fn Walker.finish(edit self, take stroll: Stroll) {
  proved require @is_true_with(stroll)
  claim @is_true() and @follows(old self)

  @steps = stroll.ant.steps
  @ant = stroll.finish(edit @bench, edit @grid)
  @grid.tidy()
}
