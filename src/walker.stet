// An ant on its grid.
import ./ant { Ant, Point }
import ./bench { Bench, Pacer }
import ./grid { Grid }
import ./memo { Memo }
import ./patch { Crossing, Patch }
import ./rule { Rule }
import ./stroll { Stroll }
import ./tile { Layout }

// The memo has a balance, in steps' worth of time. It gains the steps that it recalls, and pays for
// each lookup. When it's overdrawn the ant takes a stroll, and then the memo gets another trial.
// These numbers affect the speed and the guess at a shape, but never the grid.
const hit_cost = 6
const miss_cost = 16
const trial_balance = 1 << 12
const max_balance = 1 << 18
const stroll_steps = 1 << 18

// If a move fails for lack of memory, it has changed no cell, and the walker can still be read.
pub type Walker {
  pub readonly rule: Rule,
  pub readonly grid: Grid,
  pub readonly ant: Ant = Ant {},
  pub readonly steps: Int = 0,
  // How many of those steps were looked up, and not walked.
  pub readonly recalled_steps: Int = 0,
  pub readonly strolls: Int = 0,
  bench: Bench,
  memo: Memo,
  balance: Int = 4 * trial_balance,
}

pub fn Walker.new(take rule: Rule, grid_bytes: Int) -> Walker {
  layout = Layout.for_colors(rule.colors)
  Walker { grid: Grid.new(layout, grid_bytes), bench: Bench.new(rule), memo: Memo.new(), rule }
}

pub fn Walker.sight_kinds(self) -> Int { @bench.sight_kinds() }

// Has `walk` move the ant on the bench, again and again until it returns false. The ant is never on
// a wall when it's called.
pub fn Walker.walk_on_bench(edit self, walk: fn(edit Bench, edit Pacer) -> Bool) {
  var goes_on = true
  while goes_on {
    var stroll = Stroll.new(@ant, @steps)
    while goes_on {
      is_in_field = stroll.make_way(edit @bench, edit @grid) catch problem {
        @finish(stroll)
        fail problem
      }

      if not is_in_field { break }
      goes_on = walk(edit @bench, edit stroll.ant)
    }

    @finish(stroll)
  }
}

pub fn Walker.walk_to(edit self, last_step: Int) {
  while @steps < last_step { @jump(last_step) }
}

// Crosses the patch that has the ant nearest its middle, and then strolls if the memo isn't paying
// its way. It takes at least one step, and stops when `steps` gets to `last_step`.
pub fn Walker.jump(edit self, last_step: Int) {
  require @steps < last_step

  @grid.tidy()
  @grid.layout.as_constant(layout => @jump_as(layout, last_step))
}

inline fn Walker.jump_as(edit self, layout: Layout, last_step: Int) {
  column = (@ant.at.x - layout.width() / 2) >> layout.x_shift
  row = (@ant.at.y - layout.height() / 2) >> layout.y_shift
  anchor = Point {
    x: column * layout.width() - patch.margin,
    y: row * layout.height() - patch.margin,
  }

  slots = [
    @grid.slot(column, row),
    @grid.slot(column + 1, row),
    @grid.slot(column, row + 1),
    @grid.slot(column + 1, row + 1),
  ]

  before = Patch {
    tiles: [@grid.load(slots[0]), @grid.load(slots[1]), @grid.load(slots[2]), @grid.load(slots[3])],
    ant: bench.pose_of(@ant, anchor),
  }

  crossing = @cross(layout, before, min(last_step - @steps, patch.max_steps))
  for quarter in 0..4 { @grid.store(slots[quarter], crossing.after.tiles[quarter]) }
  @ant = bench.ant_of(crossing.after.ant, anchor)
  @steps += crossing.steps
  if @balance < 0 { @take_stroll(min(last_step - @steps, stroll_steps)) }
}

// It stops early at the edge of the bench, or at a page that there's no memory for.
fn Walker.take_stroll(edit self, limit: Int) {
  end = @steps + limit
  var stroll = Stroll.new(@ant, @steps)
  while stroll.ant.steps < end and (stroll.make_way(edit @bench, edit @grid) catch _ { false }) {
    @bench.run(edit stroll.ant, end - stroll.ant.steps)
  }

  @finish(stroll)
  @strolls += 1
  @balance = trial_balance
}

fn Walker.finish(edit self, take stroll: Stroll) {
  @steps = stroll.ant.steps
  @ant = stroll.finish(edit @bench, edit @grid)
  @grid.tidy()
}

inline fn Walker.cross(edit self, layout: Layout, before: Patch, limit: Int) -> Crossing {
  if @memo.recall(before) is some(known) and known.steps <= limit {
    @recalled_steps += known.steps
    @balance = min(@balance + known.steps - hit_cost, max_balance)
    return known
  }

  @balance -= miss_cost
  crossing = before.cross(edit @bench, layout, limit)

  // One that the caller's limit may have cut short is true, but would make later jumps short too.
  if crossing.steps < limit or limit == patch.max_steps { @memo.remember(before, crossing) }
  crossing
}
