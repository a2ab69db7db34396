// How the memory limit is shared out. First two parts are set aside, and the rest is the pool:
//
//     the limit = the program + scratch + the pool
//
// The ants that are followed at once get equal parts of the pool, and each part is split again:
//
//     an ant's part = its walker + room for a trace + room for a lap + its grid
//
// An ant is watched in its rooms for a trace and a lap, and in its part of the scratch. The sizes
// here decide the step at which an ant is stopped, so they show in the answers.
import ./trace

pub const min_limit = 32 << 20

pub type Limit = Int where it >= min_limit

// This is set aside for the program itself, for finished pictures, and for a survey's batch and
// ranking.
const program_bytes = 9 << 20

// This is for watching ants, and then for drawing a run's pictures. No grid may use it.
const scratch_bytes = 7 << 20

// What a walker holds besides its grid: the memo, the leaps, the bench, the moves of the largest
// rule, and a few hundred pages that are waiting to be swept.
const walker_bytes = 5 << 20

// Each ant's room for a trace is a 64th of the limit. It grows with the limit, as a larger one
// allows a longer `max_period`.
const trace_bytes_per_kilobyte = 16

// An eighth of what an ant has left, after its walker and its trace, is for the cells of a lap
// that's being verified. The other seven are for its grid.
const lap_divisor = 8

pub const default_max_period = 1 << 20

// A period above the default needs this many bytes of the limit for each of its steps.
pub const bytes_per_period = 1024

pub fn allows_period(limit: Limit, max_period: Int) -> Bool {
  claim result == (max_period >= 1 and (max_period <= 1_048_576 or limit >= 1024 * max_period))

  1 <= max_period <= max(default_max_period, limit / bytes_per_period)
}

// What one ant may use. Only `max_period` can change what's found, short of running out of memory.
// `watch_bytes` is for the trace of the steps that are watched, and for a lap that's verified.
pub data Budget { max_period: Int, grid_bytes: Int, watch_bytes: Int }

// What the grid and the watching have between them. The search for a beginning comes after both, so
// it may use it all.
pub fn Budget.bytes(self) -> Int { @grid_bytes + @watch_bytes }

// Whether this many ants, each of which uses all of the budget, leave room for the program.
pub spec fn Budget.fits(self, ants: Int, limit: Limit) -> Bool {
  program_bytes + ants * (walker_bytes + @grid_bytes + @watch_bytes) <= limit
}

// Returns the budget with room for a trace of this size. The grid gives up any that's lacking.
pub fn Budget.with_trace(self, trace_bytes: Int) -> Budget {
  claim result.watch_bytes >= trace_bytes
  claim result.bytes() == @bytes() and result.max_period == @max_period
  claim if trace_bytes <= @watch_bytes { result == self }

  watch_bytes = max(@watch_bytes, trace_bytes)
  Budget { ..self, grid_bytes: @bytes() - watch_bytes, watch_bytes }
}

pub fn Budget.alone(limit: Limit, max_period: Int) -> Budget {
  require allows_period(limit, max_period)
  claim result.fits(1, limit) and result.max_period == max_period

  // The grid of a lone ant never has to give up any room, even for two of the longest laps.
  claim result.watch_bytes >= trace.bytes_for(Int.max_value(), 2 * result.max_period)

  Budget.shared(limit, 1, max_period)
}

// Returns each ant's budget, when this many are followed at once.
pub fn Budget.shared(limit: Limit, ants: Int, max_period: Int) -> Budget {
  require 1 <= ants <= max_ants(limit), allows_period(limit, max_period)
  claim result.fits(ants, limit)
  claim result.grid_bytes >= 4 << 20 and result.watch_bytes > 0

  // However many share the limit, they look for the same periods.
  claim result.max_period == max_period

  pool = pool_bytes(limit)
  spare = pool / ants - walker_bytes - trace_room(limit)
  lap_room = spare / lap_divisor

  // The few bytes of the pool that don't divide evenly are shared out with the scratch.
  scratch = (scratch_bytes + pool % ants) / ants
  Budget {
    max_period,
    grid_bytes: spare - lap_room,
    watch_bytes: trace_room(limit) + lap_room + scratch,
  }
}

// A limit, and the number of ants that share it, decide nothing but how much room each has.
pub proof fn only_room_depends_on_the_limit(
  a: Limit,
  a_ants: Int,
  b: Limit,
  b_ants: Int,
  period: Int,
) {
  require 1 <= a_ants <= max_ants(a), 1 <= b_ants <= max_ants(b)
  require allows_period(a, period), allows_period(b, period)
  claim Budget { ..Budget.shared(a, a_ants, period), grid_bytes: 0, watch_bytes: 0 }
    == Budget { ..Budget.shared(b, b_ants, period), grid_bytes: 0, watch_bytes: 0 }
}

// Returns how many ants can be followed at once, if each is to have at least half of its part of
// the pool for its grid and a lap.
pub fn max_ants(limit: Limit) -> Int {
  claim result >= 1

  pool_bytes(limit) / (2 * (walker_bytes + trace_room(limit)))
}

fn pool_bytes(limit: Limit) -> Int { limit - program_bytes - scratch_bytes }

fn trace_room(limit: Limit) -> Int { (limit / 1024) * trace_bytes_per_kilobyte }
