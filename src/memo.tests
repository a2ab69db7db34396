test "a crossing is recalled only for the very same patch" (tiles: [u64; 4], ant: u32) {
  var memo = Memo.new()
  before = Patch { tiles, ant }
  expect memo.recall(before) is none

  crossing = Crossing { tiles: [1, 2, 3, 4], next_entrance: 5, hop: Hop { steps: 6, dx: 7, dy: 8 } }
  memo.remember(before, crossing)
  expect memo.recall(before) == crossing

  expect not is_mistaken_for(memo, Patch { tiles, ant: ant ^ 1 })
  for quarter in 0..4 {
    var other = copy before
    other.tiles[quarter] ^= 1 << 63
    expect not is_mistaken_for(memo, other)
  }
}

// With the first entry in every slot, under the right tag, it's the comparison that has to tell
// patches apart.
fn is_mistaken_for(take memo: Memo, other: Patch) -> Bool {
  memo.slots.fill(Slot { index: 0, tag: tag_of(hash_of(other)) })
  memo.recall(other) is not none
}

test "a crossing that was recalled isn't forgotten without a loss" {
  var memo = Memo.new()
  favorite = Patch { tiles: [0; 4], ant: 0 }
  crossing = Crossing { tiles: [0; 4], next_entrance: 0, hop: Hop { steps: 1, dx: 0, dy: 0 } }
  memo.remember(favorite, crossing)
  for n in 1..100_000 {
    expect memo.recall(favorite) == crossing
    losses = memo.losses
    memo.remember(Patch { tiles: [0; 4], ant: u32(n) }, crossing)
    if memo.losses > losses { memo.remember(favorite, crossing) }
  }

  expect 3 < memo.losses < 100
}
