import tasks
import ./census { Census }
import ./setup { plenty }

fn Grid.put(edit self, place: Point, tile: Tile) { @store(@slot(place.x, place.y), tile) }

// Sharing is usually put off until there are hundreds of new pages.
fn Grid.tidy_now(edit self) {
  @pages_at_next_sharing = 0
  @share_and_sweep()
}

type Stroke { x: i8, y: i8, zoom: u8, color: u8, is_tidied: Bool }

test "a grid keeps its tiles, near or far, whenever it's tidied" (strokes: List<Stroke>) {
  var grid = Grid.new(:eight_bits, plenty), expected = Map<Point, u8>()
  for stroke in strokes + strokes.map(first => Stroke { ..first, color: first.color / 4 }) {
    scale = 1 << (stroke.zoom % 40)
    place = Point { x: stroke.x * scale, y: stroke.y * scale }
    grid.put(place, stroke.color % 4)
    expected[place] = stroke.color % 4
    if stroke.is_tidied { grid.tidy_now() }
  }

  for place, color in expected {
    expect grid.color(page.cells_of(grid.layout, place, 1).low) == color
  }

  expect grid.made.size() == Set.of(expected.keys().map(place => above(place, 1))).size
}

test "pages that are alike are kept once, and editing one leaves the others" {
  var grid = Grid.new(:one_bit, plenty)
  for n in 0..5000 {
    grid.put(Point { x: 8 * n, y: -8 * n }, 1)
    grid.tidy()
    expect grid.block_count() < 2 * min_slack
  }

  grid.put(Point { x: 800, y: -800 }, 0)
  for n in 0..5000 {
    expect grid.color(Point { x: 64 * n, y: -64 * n }) == Int(n != 100)
  }
}

test "an ant that goes back over shared ground doesn't pile up copies of it" {
  var grid = Grid.new(:one_bit, 1 << 20)
  for lap in 1..=2 {
    for n in 0..20_000 {
      grid.check_room()
      grid.tidy()
      grid.put(Point { x: n * page.side, y: 0 }, u64(lap))
    }
  }

  expect grid.bytes_left() > 0
}

// Paints a tile on one page after another until there's no room, and then counts the paint.
fn pages_that_fit(max_bytes: Int, stroke: fn(Int) -> (Point, Tile)) -> Int {
  tasks.isolated(limits: tasks.Limits { memory: max_bytes + min_slack * page_bytes }, () => {
    var grid = Grid.new(:one_bit, max_bytes), count = 0
    loop {
      grid.check_room() catch OutOfMemory(_) { break }
      grid.tidy()
      (place, tile) = stroke(count)
      grid.put(Point { x: place.x * page.side, y: place.y * page.side }, tile)
      count += 1
    }

    Census.of(grid).tiles
  })
}

// A line takes the most nodes for each page, and repainting it leaves the most garbage.
test "a full grid keeps to its memory, even if no two pages are alike" {
  max_bytes = each(9, 10, 12) << 20
  least = max_bytes / 640
  pages = pages_that_fit(max_bytes, n => {
    (Point { x: if n < least { n } else { n - least }, y: 0 }, u64(n + 1))
  })

  expect least <= pages <= max_bytes / 512
}

test "and if it's mostly nodes, as its pages are a few kinds in no order" {
  set_time_limit(120s)
  pages = pages_that_fit(4 << 20, n => (Point { x: n, y: 0 }, 1 + (u64(n * n) *% factors[1]) % 251))
  expect pages > (4 << 20) / 100
}

test "and if it's all alike, with each page near the one before or far from it" {
  set_time_limit(120s)
  (swings, least) = each((false, 340_000), (true, 38_000))
  pages =
    pages_that_fit(1 << 20, n => (Point { x: if swings and n % 2 == 1 { -n } else { n }, y: 0 }, 1))
  expect pages > least
}
