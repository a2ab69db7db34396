test "a crossing is recalled only for the very same patch" (tiles: [u64; 4], ant: u32) {
  var memo = Memo.new()
  before = Patch { tiles, ant }
  expect memo.recall(before) is none

  crossing = Crossing { tiles: [1, 2, 3, 4], next_entrance: 5, hop: Hop { steps: 6, dx: 7, dy: 8 } }
  memo.remember(before, crossing)
  expect memo.recall(before) == crossing

  // With the entry in every slot, it's the comparison that has to tell patches apart.
  memo.entries.fill(memo.entries[memo.slot(hash_of(before))])
  expect memo.recall(Patch { tiles, ant: ant ^ 1 }) is none
  for quarter in 0..4 {
    var other = copy before
    other.tiles[quarter] ^= 1 << 63
    expect memo.recall(other) is none
  }
}
