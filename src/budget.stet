// How the memory limit is shared out.
import ./scout

pub const min_limit = 32 << 20

pub type Limit = Int where it >= min_limit

// This is set aside for the program itself, and for pictures.
const program_bytes = 16 << 20

// What a walker holds besides its grid: the memo, the bench, and the moves of the largest rule.
const walker_bytes = 5 << 20

// The longest period that's looked for is one step for each this many bytes of the limit.
const bytes_per_period = 1024

// What one ant may use. Only `max_period` can change what's found, short of running out of memory.
pub data Budget { max_period: Int, grid_bytes: Int, lap_bytes: Int }

pub fn Budget.alone(limit: Limit) -> Budget {
  spare = limit - program_bytes - fixed_bytes(limit)
  Budget {
    max_period: limit / bytes_per_period,
    grid_bytes: spare - spare / 8,
    lap_bytes: spare / 8,
  }
}

// What any ant needs, however little it paints. Two laps have to be watched to see a period.
fn fixed_bytes(limit: Limit) -> Int {
  walker_bytes + 2 * (limit / bytes_per_period) * scout.step_bytes
}
