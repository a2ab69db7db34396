fn plain_period(sights: [Sight]) -> Int {
  var shortest = 1
  while sights[shortest..] != sights[..sights.size - shortest] { shortest += 1 }
  shortest
}

// Adds the sights `stride` at a time, and checks the period after each lot.
fn expect_plain_periods(sights: [Sight], kinds: Int, stride: Int) {
  var trace = Trace.new(kinds, sights.size)
  for lot in sights.chunks(stride) {
    trace.record(lot.size, see => {
      for sight in lot { see(sight) }
    })

    trace.settle()
    expect trace.period() == plain_period(sights[..trace.size()])
  }

  expect trace.size() == sights.size
}

test "a trace knows its shortest period" (bits: List<Bool>) {
  expect_plain_periods(bits.map(bit => u32(Int(bit))), 2, 1)
}

test "every short trace knows its shortest period" {
  for bits in 0..1 << 12 {
    expect_plain_periods(List.filled_by(12, i => u32((bits >> i) & 1)), 2, 1)
  }
}

// Each piece copies a start of what came before it, which makes repeats within repeats.
test "so does one that stutters, at any width" (pieces: [(u8, Bool); 12], stride: u8) {
  (kinds, low, high) =
    each<(Int, Sight, Sight)>((256, 0, 255), (1 << 16, 1, 1 << 8), (1 << 18, 1, 1 << 16))
  var sights: List<Sight> = [low]
  for (size, is_high) in pieces {
    for i in 0..Int(size) % 50 { sights.push(sights[i]) }
    sights.push(if is_high { high } else { low })
  }

  expect_plain_periods(sights, kinds, 8 + Int(stride))
}

test "a sight is compared with the one a period earlier" {
  var trace = Trace.new(each(256, 257, 1 << 16, (1 << 16) + 1), 10)
  trace.record(2, see => {
    see(7)
    see(8)
  })

  trace.settle()
  expect trace.goes_on_with(7) and trace.goes_on_with(8) and not trace.goes_on_with(8)
  expect trace.size() == 5
}
