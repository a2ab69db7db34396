// How the memory limit is shared out.
import ./trace

pub const min_limit = 32 << 20

pub type Limit = Int where it >= min_limit

// This is set aside for the program itself, for finished pictures, and for a survey's batch and
// ranking.
const program_bytes = 9 << 20

// No grid may use this much more. It's for watching ants, and then for drawing a run's pictures.
const scratch_bytes = 7 << 20

// What a walker holds besides its grid: the memo, the leaps, the bench, the moves of the largest
// rule, and a few hundred pages that are waiting to be swept.
const walker_bytes = 5 << 20

pub const default_max_period = 1 << 20

// A period above the default needs this many bytes of the limit for each of its steps.
pub const bytes_per_period = 1024

pub fn allows_period(limit: Limit, max_period: Int) -> Bool {
  claim result == (max_period >= 1 and (max_period <= 1_048_576 or limit >= 1024 * max_period))

  1 <= max_period <= max(default_max_period, limit / bytes_per_period)
}

// What one ant may use. Only `max_period` can change what's found, short of running out of memory.
// `watch_bytes` is for the trace of the steps that are watched, and for a lap that's verified.
pub data Budget { max_period: Int, grid_bytes: Int, watch_bytes: Int }

// What the grid and the watching have between them. The search for a beginning comes after both, so
// it may use it all.
pub fn Budget.bytes(self) -> Int { @grid_bytes + @watch_bytes }

// Whether this many ants, each of which uses all of the budget, leave room for the program.
pub spec fn Budget.fits(self, ants: Int, limit: Limit) -> Bool {
  program_bytes + ants * (walker_bytes + @grid_bytes + @watch_bytes) <= limit
}

// Returns the budget with room for a trace of this size. The grid gives up any that's lacking.
pub fn Budget.with_trace(self, trace_bytes: Int) -> Budget {
  claim result.watch_bytes >= trace_bytes
  claim result.bytes() == @bytes() and result.max_period == @max_period
  claim if trace_bytes <= @watch_bytes { result == self }

  watch_bytes = max(@watch_bytes, trace_bytes)
  Budget { ..self, grid_bytes: @bytes() - watch_bytes, watch_bytes }
}

pub fn Budget.alone(limit: Limit, max_period: Int = default_max_period) -> Budget {
  require allows_period(limit, max_period)
  claim result.fits(1, limit) and result.max_period == max_period

  // The grid of a lone ant never has to give up any room, even for two of the longest laps.
  claim result.watch_bytes >= trace.bytes_for(Int.max_value(), 2 * result.max_period)

  Budget.shared(limit, 1, max_period)
}

// Returns each ant's budget, when this many are followed at once.
pub fn Budget.shared(limit: Limit, ants: Int, max_period: Int = default_max_period) -> Budget {
  require 1 <= ants <= max_ants(limit), allows_period(limit, max_period)
  claim result.fits(ants, limit)
  claim result.grid_bytes >= 4 << 20 and result.watch_bytes > 0

  // However many share the limit, they look for the same periods.
  claim result.max_period == max_period

  spare = (limit - program_bytes - scratch_bytes) / ants - fixed_bytes(limit)
  grid_bytes = spare - spare / 8
  Budget {
    max_period,
    grid_bytes,
    watch_bytes: (limit - program_bytes) / ants - walker_bytes - grid_bytes,
  }
}

// A limit, and the number of ants that share it, decide nothing but how much room each has.
pub proof fn only_room_depends_on_the_limit(
  a: Limit,
  a_ants: Int,
  b: Limit,
  b_ants: Int,
  period: Int,
) {
  require 1 <= a_ants <= max_ants(a), 1 <= b_ants <= max_ants(b)
  require allows_period(a, period), allows_period(b, period)
  claim Budget { ..Budget.shared(a, a_ants, period), grid_bytes: 0, watch_bytes: 0 }
    == Budget { ..Budget.shared(b, b_ants, period), grid_bytes: 0, watch_bytes: 0 }
}

// Returns how many ants can be followed at once, leaving each as much again as its fixed needs.
pub fn max_ants(limit: Limit) -> Int {
  claim result >= 1

  (limit - program_bytes - scratch_bytes) / (2 * fixed_bytes(limit))
}

// What any ant is given, however little it paints: its walker, and 16 bytes toward watching it for
// each step of period that the limit pays for.
fn fixed_bytes(limit: Limit) -> Int { walker_bytes + 16 * (limit / bytes_per_period) }
