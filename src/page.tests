import random

test "a page is unpacked to its cells' colors, and packed again" (layout: Layout, seed: u32) {
  var rng = random.new(seed), page = [blank; area]
  for edit tile in page {
    tile = (u64(rng.below(1 << 32)) << 32) | u64(rng.below(1 << 32))
  }

  var cells = List.filled(64 * stride, u8(0)), packed = [u64.max_value(); area]
  unpack(layout, page, edit cells)
  for y in 0..side * layout.height() {
    for x in 0..side * layout.width() {
      tile = page[y / layout.height() * side + x / layout.width()]
      expect cells[y * stride + x] == layout.color(tile, x, y)
    }
  }

  pack(layout, edit packed, cells)
  expect packed == page
}
