// A leap is a run of jumps across a square of two by two pages, or of two by two nodes. It's
// remembered by the ids of those parts, so orderly ground is crossed with no tile being read.
//
// A leap stands for jumps that the memo would all recall. It keeps their hops, so that the lookout
// and the memo's balance come out just as they would one jump at a time.
part proofs/leap

import ./ant { Ant, Point }
import ./balance { Swing }
import ./grid { color_in_square, offsets_in_square }
import ./history { Cell, View, place_of, stays_within }
import ./patch { Hop }
import ./pool { Id }
import ./rule { Rule }
import ./tile { Layout }
import ./tree { Tree }

// Leaps are made across the parts of this many levels of the grid.
pub const levels = 2

pub type Level = Int where 0 <= it < levels

const slot_bits = 10

// All leaps are forgotten once they have this many hops between them.
const max_hops = 1 << 15

// Each level has credit, in jumps' worth of time. When that runs out the level rests, until the
// memo has recalled some more steps. These numbers affect only the speed.
const hit_cost = 2
const miss_cost = 24
const trial_credit = 1 << 11
const max_credit = 1 << 16
const first_rest = 1 << 14
const rest = 1 << 19

// The ant's cell is measured from the square's south-west one.
pub data Square { level: Int, parts: [Id; 4], ant: Ant }

// This is `==`, but that reads two ids at once, and so has to wait for both to be stored.
inline fn Square.matches(self, other: Square) -> Bool {
  claim result == (self == other)

  [a, b, c, d] = other.parts
  (@parts[0] ^ a) | (@parts[1] ^ b) | (@parts[2] ^ c) | (@parts[3] ^ d) == 0
    and @level == other.level
    and @ant == other.ant
}

// `made` has the places of the pages that it makes, in order, measured from the square's first
// page.
pub data Leap {
  before: Square,
  after: Square,
  steps: Int,
  swing: Swing,
  made: List<Point>,
  first_hop: Int,
  hop_count: Int,
}

// How many times the grid has been swept, and the memo has had a loss.
pub data Era { sweeps: Int = 0, losses: Int = 0 }

type Account { credit: Int = trial_credit, rests_until: Int }

// `slots` has 0, or 1 more than the index of a leap that has that hash.
pub type Leaps {
  pub hops: List<Hop> = [],
  pub readonly known: List<Leap> = [],
  slots: [u16; 1 << slot_bits] = [0; 1 << slot_bits],
  pub readonly era: Era = Era {},
  accounts: [Account; levels],
}

pub fn Leaps.new() -> Leaps {
  claim result.known.size == 0 and result.era == Era {}

  Leaps { accounts: [Account { rests_until: first_rest }, Account { rests_until: 4 * rest }] }
}

// Leaps only hold within one era. This mustn't be called while one is being recorded.
pub inline fn Leaps.enter(edit self, era: Era) {
  claim @era == era and (@known.size == 0 or era == old @era and @known == old @known)

  if era == @era and @hops.size < max_hops { return }
  @era = era
  @hops.clear()
  if not @known.is_empty() { @slots.fill(0) }
  @known.clear()
}

// Sets when every level is next tried. Only tests call this, to force leaps or to rule them out.
pub fn Leaps.rest_until(edit self, recalled_steps: Int) {
  @accounts.fill(Account { rests_until: recalled_steps })
}

pub inline fn Leaps.is_resting(self, level: Int, recalled_steps: Int) -> Bool {
  recalled_steps < @accounts[level].rests_until
}

// Returns the number of the leap from this square, if one is known.
pub inline fn Leaps.find(edit self, square: Square, recalled_steps: Int) -> Int? {
  claim if result is some(number) { @known.get(number)?.before == square }

  edit account = @accounts[square.level]
  number = Int(@slots[slot_of(square)]) - 1
  if number >= 0 and @known[number].before.matches(square) {
    gain = @known[number].hop_count >> (2 * square.level)
    account.credit = min(account.credit + gain - hit_cost, max_credit)
    return number
  }

  account.credit -= miss_cost
  if account.credit < 0 {
    account = Account { rests_until: recalled_steps + (rest << (3 * square.level)) }
  }

  none
}

pub inline fn Leaps.get(self, number: Int) -> read Leap { @known[number] }

pub inline fn Leaps.hops_of(self, number: Int) -> [Hop] {
  leap = @known[number]
  @hops[leap.first_hop..leap.first_hop + leap.hop_count]
}

// Adds a leap's hops to the end of `hops`, for a longer leap that's being recorded.
pub inline fn Leaps.repeat_hops(edit self, number: Int) {
  (first, count) = (@known[number].first_hop, @known[number].hop_count)
  for index in first..first + count { @hops.push(@hops[index]) }
}

pub fn Leaps.remember(edit self, take leap: Leap) {
  claim every one in @known { one == leap or (old @known).has(one) }

  edit slot = @slots[slot_of(leap.before)]
  if slot > 0 {
    @known[slot - 1] = leap
  } else {
    @known.push(leap)
    slot = u16(@known.size)
  }
}

inline fn slot_of(square: Square) -> Int {
  [a, b, c, d] = square.parts
  cell = u64.wrap(square.ant.at.x) ^ u64.wrap(square.ant.at.y).rotate_left(32)
  hash = ((u64(a) << 32) | b) *% 0x9e37_79b9_7f4a_7c15
    +% ((u64(c) << 32) | d) *% 0xc2b2_ae3d_27d4_eb4f
    +% cell *% 0xd6e8_feb8_6659_fd93
  Int(hash >> (64 - slot_bits))
}
