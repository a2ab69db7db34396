fn cells(layout: Layout, tile: Tile) -> List<u8> {
  List.filled_by(64 / layout.bits, i => layout.color(tile, i % layout.width(), i / layout.width()))
}

test "painting changes that cell and no other" (layout: Layout, tile: u64, x: i8, y: i8, byte: u8) {
  color = u8(u64(byte) & layout.mask())
  var expected = cells(layout, tile)
  row = Int(y).floor_mod(layout.height())
  expected[row * layout.width() + Int(x).floor_mod(layout.width())] = color
  expect cells(layout, layout.painted(tile, x, y, color)) == expected
}

test "painted cells are counted whichever of their bits are set" (layout: Layout, tile: u64) {
  expect layout.painted_count(tile) == cells(layout, tile).count(color => color != 0)
}

test "the colors are added up" (layout: Layout, tile: u64) {
  expect layout.color_sum(tile) == cells(layout, tile).sum(color => Int(color))
}
