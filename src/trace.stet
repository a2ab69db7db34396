// A record of what an ant sees at each step, and the record's shortest period.
//
// The period is found as in the method of Galil and Seiferas. It takes linear time, compares many
// bytes at once, and needs no table beside the record.

// A number for the ant's state and heading, and the color that it reads.
pub type Sight = u32

// The first `reach` bytes have this shortest period, and are at least two of them long.
type Stutter { period: Int, reach: Int }

// A sight takes `width` bytes, and the other numbers count bytes too. When the record was last
// settled, its shortest period was `shift`, and so its first `matched` bytes were also its last.
pub type Trace {
  width: Int,
  bytes: List<u8> = [],
  end: Int = 0,
  shift: Int,
  matched: Int = 0,
  stutters: List<Stutter> = [],
}

// A whole u32 is stored for each sight, whatever the width.
const slack = 4

// Makes room for `capacity` sights, each of them below `kinds`.
pub fn Trace.new(kinds: Int, capacity: Int) -> Trace {
  width = width_for(kinds)
  var trace = Trace { width, shift: width }
  trace.bytes.reserve_exact(bytes_for(kinds, capacity))
  trace
}

// Returns the memory that such a trace takes.
pub fn bytes_for(kinds: Int, capacity: Int) -> Int { capacity * width_for(kinds) + slack }

fn width_for(kinds: Int) -> Int {
  if kinds <= 1 << 8 { 1 } else if kinds <= 1 << 16 { 2 } else { 4 }
}

pub fn Trace.size(self) -> Int { @end / @width }

// Returns the period as of the last `settle`.
pub fn Trace.period(self) -> Int { @shift / @width }

// Records what `walk` passes to its argument, which may be up to `limit` sights.
pub inline fn Trace.record(edit self, limit: Int, walk: fn(fn(Sight))) {
  width = @width
  var end = @end
  @bytes.grow_to(end + limit * width + slack, 0)
  edit bytes = @bytes[..]
  walk(sight => {
    bytes.store_le32(end, sight)
    end += width
  })

  @end = end
}

// Records a sight, and returns whether it's the same as the one a period earlier.
pub inline fn Trace.goes_on_with(edit self, sight: Sight) -> Bool {
  @record(1, see => see(sight))
  earlier = @end - @width - @shift
  if @width == 1 { return sight == u32(@bytes[earlier]) }
  sight == if @width == 2 { u32(@bytes.load_le16(earlier)) } else { @bytes.load_le32(earlier) }
}

// Brings the period up to date.
pub simd fn Trace.settle(edit self) {
  while @shift + @matched < @end {
    // Skipping a smaller shift could miss a stutter.
    if @matched == 0 and @shift >= 8 {
      @shift = (next_likely_shift(@bytes[..@end], @shift) + @width - 1) & -@width
    }

    @matched += common_size(@bytes[@matched..], @bytes[@shift + @matched..@end]) & -@width
    if @shift + @matched < @end { @pass_mismatch() }
  }
}

// Moves on to the next shift that what has matched doesn't rule out.
inline fn Trace.pass_mismatch(edit self) {
  matched = @matched
  if matched >= @shift {
    @stutters.push(Stutter { period: @shift, reach: @shift + matched })

    // By Fine and Wilf's theorem, a smaller shift would fail at the same sight, or before it.
    (@shift, @matched) = (matched + @width, 0)
  } else if @stutters.first_where(one => 2 * one.period <= matched <= one.reach) is some(stutter) {
    (@shift, @matched) = (@shift + stutter.period, matched - stutter.period)
  } else {
    (@shift, @matched) = (@shift + ((matched / 2) & -@width) + @width, 0)
  }
}

// Skips shifts at which the first eight bytes don't come again. It may stop early near the end.
inline fn next_likely_shift(bytes: [u8], from: Int) -> Int {
  var shift = from
  while shift + 40 <= bytes.size {
    block = bytes[shift..shift + 40]
    var differences = [u8(0); 32], found: u32 = 0
    for i in 0..8 {
      for k in 0..32 { differences[k] |= block[i + k] ^ bytes[i] }
    }

    for k in 0..32 {
      found |= if differences[k] == 0 { u32(1) << k } else { 0 }
    }

    if found != 0 { return shift + found.trailing_zeros() }
    shift += 32
  }

  shift
}

// Returns how many bytes at the start of `shorter` are also at the start of `longer`.
inline fn common_size(longer: [u8], shorter: [u8]) -> Int {
  var size = 0
  while size + 8 <= shorter.size {
    difference = longer.load_le64(size) ^ shorter.load_le64(size)
    if difference != 0 { return size + difference.trailing_zeros() / 8 }
    size += 8
  }

  while size < shorter.size and longer[size] == shorter[size] { size += 1 }
  size
}
