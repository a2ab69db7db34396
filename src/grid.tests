import tasks

fn Grid.put(edit self, place: Point, tile: Tile) { @store(@slot(place.x, place.y), tile) }

// Sharing is usually put off until there are hundreds of new pages.
fn Grid.tidy_now(edit self) {
  @pages_at_next_sharing = 0
  @share_and_sweep()
}

type Stroke { x: i8, y: i8, zoom: u8, color: u8, is_tidied: Bool }

test "a grid keeps its tiles, near or far, whenever it's tidied" (strokes: List<Stroke>) {
  var grid = Grid.new(:eight_bits, 1 << 30), expected = Map<Point, u8>()
  for stroke in strokes + strokes.map(first => Stroke { ..first, color: first.color / 4 }) {
    scale = 1 << (stroke.zoom % 40)
    place = Point { x: stroke.x * scale, y: stroke.y * scale }
    grid.put(place, stroke.color % 4)
    expected[place] = stroke.color % 4
    if stroke.is_tidied { grid.tidy_now() }
  }

  for place, color in expected {
    expect grid.color(page.cells_of(grid.layout, place, 1).low) == color
  }

  expect grid.made.size() == Set.of(expected.keys().map(place => above(place, 1))).size
}

test "pages that are alike are kept once, and editing one leaves the others" {
  var grid = Grid.new(:one_bit, 1 << 30)
  for n in 0..5000 {
    grid.put(Point { x: 8 * n, y: -8 * n }, 1)
    grid.tidy()
    expect grid.block_count() < 2 * min_slack
  }

  grid.put(Point { x: 800, y: -800 }, 0)
  for n in 0..5000 {
    expect grid.color(Point { x: 64 * n, y: -64 * n }) == Int(n != 100)
  }
}

// A line takes the most nodes for each page, and repainting it leaves the most garbage.
test "a full grid keeps to its memory, even if no two pages are alike" {
  max_bytes = 12 << 20
  garbage_bytes = min_slack * page_bytes
  pages_left = tasks.isolated(limits: tasks.Limits { memory: max_bytes + garbage_bytes }, () => {
    var grid = Grid.new(:one_bit, max_bytes)
    count = grid.pages_left()
    for n in 0..2 * count {
      grid.put(Point { x: n % count * page.side, y: 0 }, u64(n + 1))
      grid.tidy()
    }

    grid.pages_left()
  })

  expect pages_left == 0
}
