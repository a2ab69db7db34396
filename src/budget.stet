// How the memory limit is shared out.
import ./scout

pub const min_limit = 32 << 20

pub type Limit = Int where it >= min_limit

// This is set aside for the program itself, for pictures, and for a survey's batch and ranking.
const program_bytes = 16 << 20

// What a walker holds besides its grid: the memo, the leaps, the bench, the moves of the largest
// rule, and a few hundred pages that are waiting to be swept.
const walker_bytes = 5 << 20

// The longest period that's looked for is one step for each this many bytes of the limit.
const bytes_per_period = 1024

// What one ant may use. Only `max_period` can change what's found, short of running out of memory.
pub data Budget { max_period: Int, grid_bytes: Int, lap_bytes: Int }

// Whether this many ants, each of which uses all of the budget, leave room for the program.
pub spec fn Budget.fits(self, ants: Int, limit: Limit) -> Bool {
  program_bytes + ants * (fixed_bytes(limit) + @grid_bytes + @lap_bytes) <= limit
}

// What the search for a beginning may use. It comes after the study, and watches no steps, so it
// has the room of the grid, the lap and the trace.
pub fn Budget.search_bytes(self) -> Int {
  @grid_bytes + @lap_bytes + 2 * @max_period * scout.step_bytes
}

pub fn Budget.alone(limit: Limit) -> Budget {
  claim result.fits(1, limit)

  Budget.shared(limit, 1)
}

// Returns each ant's budget, when this many are followed at once.
pub fn Budget.shared(limit: Limit, ants: Int) -> Budget {
  require 1 <= ants <= max_ants(limit)
  claim result.fits(ants, limit)
  claim program_bytes + ants * (walker_bytes + result.search_bytes()) <= limit
  claim result.grid_bytes >= 4 << 20 and result.lap_bytes > 0

  // However many share the limit, they look for the same periods.
  claim result.max_period == limit / 1024

  spare = (limit - program_bytes) / ants - fixed_bytes(limit)
  Budget {
    max_period: limit / bytes_per_period,
    grid_bytes: spare - spare / 8,
    lap_bytes: spare / 8,
  }
}

// A limit, and the number of ants that share it, decide nothing but how much room each has.
pub proof fn only_room_depends_on_the_limit(a: Limit, a_ants: Int, b: Limit, b_ants: Int) {
  require 1 <= a_ants <= max_ants(a), 1 <= b_ants <= max_ants(b)
  claim Budget { ..Budget.shared(a, a_ants), grid_bytes: 0, lap_bytes: 0 }
    == Budget { ..Budget.shared(b, b_ants), grid_bytes: 0, lap_bytes: 0 }
}

// Returns how many ants can be followed at once, leaving each as much again as its fixed needs.
pub fn max_ants(limit: Limit) -> Int {
  claim result >= 1

  (limit - program_bytes) / (2 * fixed_bytes(limit))
}

// What any ant needs, however little it paints. Two laps have to be watched to see a period.
fn fixed_bytes(limit: Limit) -> Int {
  walker_bytes + 2 * (limit / bytes_per_period) * scout.step_bytes
}
