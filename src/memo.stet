// Remembers crossings. Each has one slot, and a newer one that needs it takes its place.
//
// Forgetting never changes the grid. But what's remembered decides when the ant strolls, and so the
// sizes and the hash here show in the step at which a repeat is proved.
import ./bench { Pose }
import ./patch { Crossing, Hop, Patch }
import ./tile { Tile }

const first_size = 256

// A larger table wouldn't fit in the processor's cache, and would be slower than walking.
const max_size = 1 << 14

// `sequel` is the index of the entry that was recalled next, last time.
type Entry {
  before: [Tile; 4],
  after: [Tile; 4],
  entrance: Pose,
  next_entrance: Pose,
  hop: Hop,
  slot: u16,
  sequel: u16 = 0,
}

const no_entry = u16.max_value()

// With the index of its entry, a slot has all that a miss needs, so that one seldom waits for
// memory. That's a byte of the hash, and the low byte of what `losses` was when the entry was last
// recalled.
type Slot { index: u16 = no_entry, tag: u8 = 0, recalled_at: u8 = u8.max_value() }

// The size never depends on the memory limit, so that a rule makes the same jumps under any limit.
pub type Memo {
  // This goes up at least whenever a crossing is forgotten that was recalled since it last did.
  pub readonly losses: Int = 0,
  slots: List<Slot>,
  entries: List<Entry> = [],
  added: Int = 0,
  latest: Int = 0,
}

// It starts small, since most ants in a survey are soon settled.
pub fn Memo.new() -> Memo {
  claim result.known().size == 0

  Memo { slots: List.filled(first_size, Slot {}) }
}

// Each patch that's remembered, with its crossing.
pub spec fn Memo.known(self) -> [(Patch, Crossing)] {
  @entries.map(
    entry => (
      Patch { tiles: entry.before, ant: entry.entrance },
      Crossing { tiles: entry.after, next_entrance: entry.next_entrance, hop: entry.hop },
    )
  )
}

// Trying the sequel first lets the processor go on without waiting for the hash.
pub inline fn Memo.recall(edit self, patch: Patch) -> Crossing? {
  claim @known() == old @known()
  claim if result is some(crossing) { @known().has((patch, crossing)) }

  if @entries.is_empty() { return none }
  var index = @entries[@latest].sequel
  if not @entries[index].is_for(patch) {
    hash = hash_of(patch)
    slot = @slots[@slot_of(hash)]
    index = slot.index
    @entries.prefetch(index)
    if slot.tag != tag_of(hash) or index == no_entry or not @entries[index].is_for(patch) {
      return none
    }

    @entries[@latest].sequel = index
  }

  @latest = index
  entry = @entries[index]
  @slots[entry.slot].recalled_at = u8.wrap(@losses)
  Crossing { tiles: entry.after, next_entrance: entry.next_entrance, hop: entry.hop }
}

inline fn Entry.is_for(self, patch: Patch) -> Bool {
  claim result == (Patch { tiles: @before, ant: @entrance } == patch)

  var difference = u64(@entrance ^ patch.ant)
  for quarter in 0..4 { difference |= @before[quarter] ^ patch.tiles[quarter] }
  difference == 0
}

pub inline fn Memo.remember(edit self, patch: Patch, crossing: Crossing) {
  claim every pair in @known() { pair == (patch, crossing) or (old @known()).has(pair) }

  @added += 1
  if @added > 2 * @slots.size and @slots.size < max_size { @start_larger() }

  hash = hash_of(patch)
  entry = Entry {
    before: patch.tiles,
    after: crossing.tiles,
    entrance: patch.ant,
    next_entrance: crossing.next_entrance,
    hop: crossing.hop,
    slot: u16(@slot_of(hash)),
  }

  edit slot = @slots[entry.slot]
  if slot.recalled_at == u8.wrap(@losses) { @losses += 1 }
  if slot.index == no_entry {
    slot = Slot { index: u16(@entries.size), tag: tag_of(hash) }
    @entries.push(entry)
  } else {
    slot = Slot { index: slot.index, tag: tag_of(hash) }
    @entries[slot.index] = entry
  }
}

fn Memo.start_larger(edit self) {
  @slots = List.filled(4 * @slots.size, Slot {})
  @entries = []
  @entries.reserve_exact(@slots.size)
  @latest = 0
  @losses += 1
}

// These are odd numbers with well-mixed bits. Others would hash as well, but would change the
// answers.
const factors: [u64; 4] = [
  0x9e37_79b9_7f4a_7c15,
  0xc2b2_ae3d_27d4_eb4f,
  0xd6e8_feb8_6659_fd93,
  0xa076_1d64_78bd_642f,
]

inline fn hash_of(patch: Patch) -> u64 {
  var hash = u64(patch.ant) *% 0xe703_7ed1_a0b4_28db
  for quarter in 0..4 {
    tile = patch.tiles[quarter]
    hash +%= (tile ^ (tile >> 32)) *% factors[quarter]
  }

  hash
}

inline fn Memo.slot_of(self, hash: u64) -> Int { Int(hash.mul_high(u64(@slots.size))) }
inline fn tag_of(hash: u64) -> u8 { u8.wrap(hash >> 40) }
