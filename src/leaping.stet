// How a walker makes leaps, and learns them.
part of walker

// Crosses one square, on the highest of these levels that isn't resting, or else makes some jumps.
inline fn Walker.move_within(edit self, tiles: Bounds, levels: Int, edit lookout: Lookout) -> Halt {
  for level in reverse 0..levels {
    if not @leaps.is_resting(level, @recalled_steps) {
      return @cross_square(tiles, level, edit lookout)
    }
  }

  @jump_within(tiles, edit lookout)
}

// Where a square is: the place of its south-west part, its tiles, its cells and its first page.
type Site { level: Int, place: Point, tiles: Bounds, cells: Bounds, first_page: Point }

// Returns the square that has the ant nearest its middle.
inline fn Walker.site(self, level: Int) -> Site {
  shift = page.shift * (level + 1)
  tile = patch.place_for(@grid.layout, @ant.at)
  lead = (1 << shift) / 2 - 1
  place = Point { x: (tile.x - lead) >> shift, y: (tile.y - lead) >> shift }
  low = Point { x: place.x << shift, y: place.y << shift }
  high = low.plus(Point { x: (2 << shift) - 1, y: (2 << shift) - 1 })
  Site {
    level,
    place,
    tiles: Bounds { low, high },
    cells: Bounds {
      low: page.cells_of(@grid.layout, low, 1).low,
      high: page.cells_of(@grid.layout, high, 1).high,
    },
    first_page: Point { x: low.x >> page.shift, y: low.y >> page.shift },
  }
}

inline fn Walker.square(self, site: Site, sockets: [Socket; 4]) -> Square {
  Square {
    level: site.level,
    parts: @grid.parts(sockets, proof_only(site.level), proof_only(history.cell_of(site.place))),
    ant: Ant { ..@ant, at: @ant.at.minus(site.cells.low) },
  }
}

// Each level gets its own copy of the code, with constant shifts.
fn Walker.cross_square(edit self, outer: Bounds, level: leap.Level, edit lookout: Lookout) -> Halt {
  if level == 0 { @leap(outer, 0, edit lookout) } else { @leap(outer, 1, edit lookout) }
}

inline fn Walker.leap(edit self, outer: Bounds, level: leap.Level, edit lookout: Lookout) -> Halt {
  site = @site(level)
  if not outer.holds(site.tiles) { return :outside }

  sockets = @grid.share_square(level, site.place)
  found = @leaps.find(@square(site, sockets), @recalled_steps)
  number = found else return @learn_leap(site, edit lookout)
  if not @lets_pass(number, edit lookout) { return @learn_leap(site, edit lookout) }

  if outer != everywhere { @leaps.repeat_hops(number) }
  known = @leaps.get(number)
  for offset in known.made { @grid.count_page(site.first_page.plus(offset)) }
  @grid.replace_parts(
    sockets,
    known.after.parts,
    site.cells,
    proof_only(site.level),
    proof_only(history.cell_of(site.place)),
  )
  @ant = Ant { ..known.after.ant, at: known.after.ant.at.plus(site.cells.low) }
  @steps += known.steps
  @recalled_steps += known.steps
  @balance = known.swing.applied_to(@balance)
  :going
}

// Whether nothing would stop the ant during a leap. If so, the lookout takes its notes of the leap.
inline fn Walker.lets_pass(self, number: Int, edit lookout: Lookout) -> Bool {
  known = @leaps.get(number)
  if @balance < known.swing.needed or known.made.size > @grid.pages_left() { return false }
  @steps + known.steps < lookout.next_note
    or lookout.lets_pass(@ant.at, @steps, @leaps.hops_of(number))
}

// Crosses a square by smaller moves, and remembers them as a leap if every step was recalled. One
// that's walked may end the era, so then it goes no further.
fn Walker.learn_leap(edit self, site: Site, edit lookout: Lookout) -> Halt {
  sockets = @grid.share_square(site.level, site.place)
  before = @square(site, sockets)
  (first_step, walked) = (@steps, @steps - @recalled_steps)
  (first_hop, old_pages) = (@leaps.hops.size, @grid.made.size())
  while @leaps.hops.size - first_hop < max_jumps << (page.shift * site.level) {
    halt = @move_within(site.tiles, site.level, edit lookout)
    if halt is not :going | :outside { return halt }
    if @steps - @recalled_steps > walked { return :going }
    if halt is :outside { break }
  }

  _ = @grid.share_square(site.level, site.place)
  @leaps.remember(Leap {
    before,
    after: @square(site, sockets),
    steps: @steps - first_step,
    swing: Swing.of(@leaps.hops[first_hop..]),
    made: @grid.made.since(old_pages).map(place => place.minus(site.first_page)),
    first_hop,
    hop_count: @leaps.hops.size - first_hop,
  })

  :going
}
