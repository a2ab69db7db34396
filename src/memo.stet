// Remembers crossings. Each has one slot, and a newer one that needs it takes its place.
//
// Forgetting never changes the grid. But what's remembered decides when the ant strolls, and so the
// sizes and the hash here show in the step at which a repeat is proved.
import ./bench { Pose }
import ./patch { Crossing, Hop, Patch }
import ./tile { Tile }

const first_size = 256

// A larger table wouldn't fit in the processor's cache, and would be slower than walking.
const max_size = 1 << 14

// An entry of no steps is empty. `sequel` is the slot of the crossing that came next when it was
// last recalled, and `recalled_at` has the low bits of what `losses` was then.
type Entry {
  before: [Tile; 4] = [0; 4],
  after: [Tile; 4] = [0; 4],
  entrance: Pose = 0,
  next_entrance: Pose = 0,
  hop: Hop = Hop { steps: 0, dx: 0, dy: 0 },
  sequel: u16 = 0,
  recalled_at: u16 = u16.max_value(),
}

// The size never depends on the memory limit, so that a rule makes the same jumps under any limit.
// `tags` has a byte of each entry's hash, so that a miss seldom has to wait for the entry itself.
// `losses` goes up whenever it forgets a crossing that it has recalled since the last loss.
pub type Memo {
  pub readonly losses: Int = 0,
  entries: List<Entry>,
  tags: List<u8>,
  added: Int = 0,
  latest: Int = 0,
}

// It starts small, since most ants in a survey are soon settled.
pub fn Memo.new() -> Memo {
  Memo { entries: List.filled(first_size, Entry {}), tags: List.filled(first_size, 0) }
}

// Trying the sequel first lets the processor go on without waiting for the hash.
pub inline fn Memo.recall(edit self, patch: Patch) -> Crossing? {
  var slot: Int = @entries[@latest].sequel
  if not @entries[slot].is_for(patch) {
    hash = hash_of(patch)
    slot = @slot(hash)
    @entries.prefetch(slot)
    if @tags[slot] != tag_of(hash) or not @entries[slot].is_for(patch) { return none }
    @entries[@latest].sequel = u16(slot)
  }

  @latest = slot
  @entries[slot].recalled_at = u16.wrap(@losses)
  entry = @entries[slot]
  Crossing { tiles: entry.after, next_entrance: entry.next_entrance, hop: entry.hop }
}

inline fn Entry.is_for(self, patch: Patch) -> Bool {
  var difference = u64(@entrance ^ patch.ant)
  for quarter in 0..4 { difference |= @before[quarter] ^ patch.tiles[quarter] }
  difference == 0 and @hop.steps != 0
}

pub inline fn Memo.remember(edit self, patch: Patch, crossing: Crossing) {
  @added += 1
  if @added > 2 * @entries.size and @entries.size < max_size {
    @entries = List.filled(4 * @entries.size, Entry {})
    @tags = List.filled(@entries.size, 0)
    @losses += 1
  }

  hash = hash_of(patch)
  if @entries[@slot(hash)].recalled_at == u16.wrap(@losses) { @losses += 1 }
  @tags[@slot(hash)] = tag_of(hash)
  @entries[@slot(hash)] = Entry {
    before: patch.tiles,
    after: crossing.tiles,
    entrance: patch.ant,
    next_entrance: crossing.next_entrance,
    hop: crossing.hop,
  }
}

// Any odd numbers with well-mixed bits would do.
const factors: [u64; 4] = [
  0x9e37_79b9_7f4a_7c15,
  0xc2b2_ae3d_27d4_eb4f,
  0xd6e8_feb8_6659_fd93,
  0xa076_1d64_78bd_642f,
]

inline fn hash_of(patch: Patch) -> u64 {
  var hash = u64(patch.ant) *% 0xe703_7ed1_a0b4_28db
  for quarter in 0..4 {
    tile = patch.tiles[quarter]
    hash +%= (tile ^ (tile >> 32)) *% factors[quarter]
  }

  hash
}

inline fn Memo.slot(self, hash: u64) -> Int { Int(hash.mul_high(u64(@entries.size))) }
inline fn tag_of(hash: u64) -> u8 { u8.wrap(hash >> 40) }
