// Remembers crossings. Each has one slot, and a newer one that needs it takes its place, so
// forgetting only costs time.
import ./bench { Pose }
import ./patch { Crossing, Patch }
import ./tile { Tile }

const first_size = 256

// A larger table wouldn't fit in the processor's cache, and would be slower than walking.
const max_size = 1 << 14

// An entry of no steps is empty.
type Entry {
  before: [Tile; 4] = [0; 4],
  after: [Tile; 4] = [0; 4],
  entrance: Pose = 0,
  exit: Pose = 0,
  steps: Int = 0,
}

// The size never depends on the memory limit, so that a rule makes the same jumps under any limit.
pub type Memo { entries: List<Entry>, added: Int = 0 }

// It starts small, since most ants in a survey are soon settled.
pub fn Memo.new() -> Memo { Memo { entries: List.filled(first_size, Entry {}) } }

pub inline fn Memo.recall(self, patch: Patch) -> Crossing? {
  entry = @entries[@slot(patch)]
  var difference = u64(entry.entrance ^ patch.ant)
  for quarter in 0..4 { difference |= entry.before[quarter] ^ patch.tiles[quarter] }
  if difference != 0 or entry.steps == 0 { return none }
  Crossing { after: Patch { tiles: entry.after, ant: entry.exit }, steps: entry.steps }
}

pub inline fn Memo.remember(edit self, patch: Patch, crossing: Crossing) {
  @added += 1
  if @added > 2 * @entries.size and @entries.size < max_size {
    @entries = List.filled(4 * @entries.size, Entry {})
  }

  @entries[@slot(patch)] = Entry {
    before: patch.tiles,
    after: crossing.after.tiles,
    entrance: patch.ant,
    exit: crossing.after.ant,
    steps: crossing.steps,
  }
}

// Any odd numbers with well-mixed bits would do.
const factors: [u64; 4] = [
  0x9e37_79b9_7f4a_7c15,
  0xc2b2_ae3d_27d4_eb4f,
  0xd6e8_feb8_6659_fd93,
  0xa076_1d64_78bd_642f,
]

inline fn Memo.slot(self, patch: Patch) -> Int {
  var hash = u64(patch.ant) *% 0xe703_7ed1_a0b4_28db
  for quarter in 0..4 {
    tile = patch.tiles[quarter]
    hash +%= (tile ^ (tile >> 32)) *% factors[quarter]
  }

  Int(hash.mul_high(u64(@entries.size)))
}
