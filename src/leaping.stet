// How a walker makes leaps, and learns them.
part of walker

spec fn Walker.can_leap(self) -> Bool { @is_true() and @leaps.era.sweeps == @grid.sweeps }

// Crosses one square, on the highest of these levels that isn't resting, or else makes some jumps.
inline fn Walker.move_within(edit self, tiles: Bounds, levels: Int, edit lookout: Lookout) -> Halt {
  proved require @can_leap()
  claim @has_moved_within(tiles, old self)

  for level in reverse 0..levels {
    if not @leaps.is_resting(level, @recalled_steps) {
      return @cross_square(tiles, level, edit lookout)
    }
  }

  @jump_within(tiles, edit lookout)
}

// Where a square is: the place of its south-west part, its tiles, its cells and its first page.
type Site { level: leap.Level, place: Point, tiles: Bounds, cells: Bounds, first_page: Point }

spec fn Site.area(self, layout: Layout) -> Area { area_of_square(layout, @level, cell_of(@place)) }

spec fn Site.is_square_in(self, layout: Layout) -> Bool {
  @area(layout) == area_of(layout, @tiles)
    and @area(layout)
      == Area { low: cell_of(@cells.low), end: moved(cell_of(@cells.high), Cell { x: 1, y: 1 }) }
}

spec fn Site.view(self, time: Int) -> View { View { time, corner: cell_of(@cells.low) } }

// Returns the square that has the ant nearest its middle.
inline fn Walker.site(self, level: leap.Level) -> Site {
  claim result.level == level and result.is_square_in(@grid.layout)

  shift = page.shift * (level + 1)
  tile = patch.place_for(@grid.layout, @ant.at)
  lead = (1 << shift) / 2 - 1
  place = Point { x: (tile.x - lead) >> shift, y: (tile.y - lead) >> shift }
  low = Point { x: place.x << shift, y: place.y << shift }
  high = low.plus(Point { x: (2 << shift) - 1, y: (2 << shift) - 1 })
  Site {
    level,
    place,
    tiles: Bounds { low, high },
    cells: Bounds {
      low: page.cells_of(@grid.layout, low, 1).low,
      high: page.cells_of(@grid.layout, high, 1).high,
    },
    first_page: Point { x: low.x >> page.shift, y: low.y >> page.shift },
  }
}

// Shares the square's parts, and returns their sockets and what they are.
inline fn Walker.share_square(edit self, site: Site) -> ([Socket; 4], Square) {
  proved require @can_leap(), site.is_square_in(@grid.layout)
  claim @is_true()
    and @grid.is_in_era_of(old @grid)
    and identical(self, Walker { ..old self, grid: @grid })
  claim @grid.has_shared_square(site.level, cell_of(site.place), result.0)
    and result.1.level == site.level
  claim result.1.is_settled(@setting()) and result.1.is_met(@setting(), site.view(@steps))

  sockets = @grid.share_square(site.level, site.place)
  proof {
    grid.shared_square_is_settled(@grid, site.level, cell_of(site.place), sockets)
    grid.square_has_its_colors(@grid, site.level, cell_of(site.place))
  }

  parts = @grid.parts(sockets, proof_only(site.level), proof_only(cell_of(site.place)))
  (
    sockets,
    Square { level: site.level, parts, ant: Ant { ..@ant, at: @ant.at.minus(site.cells.low) } },
  )
}

// Each level gets its own copy of the code, with constant shifts.
fn Walker.cross_square(edit self, outer: Bounds, level: leap.Level, edit lookout: Lookout) -> Halt {
  proved require @can_leap()
  claim @has_moved_within(outer, old self)

  if level == 0 { @leap(outer, 0, edit lookout) } else { @leap(outer, 1, edit lookout) }
}

inline fn Walker.leap(edit self, outer: Bounds, level: leap.Level, edit lookout: Lookout) -> Halt {
  proved require @can_leap()
  claim @has_moved_within(outer, old self)

  site = @site(level)
  if not outer.holds(site.tiles) { return :outside }
  prove area_of(@grid.layout, outer).holds(site.area(@grid.layout))

  (sockets, square) = @share_square(site)
  number = @leaps.find(square, @recalled_steps) else return @learn_leap(site, edit lookout)
  if not @lets_pass(number, edit lookout) { return @learn_leap(site, edit lookout) }

  if outer != everywhere { @leaps.repeat_hops(number) }
  @replay(site, sockets, number)
  :going
}

inline fn Walker.replay(edit self, site: Site, sockets: [Socket; 4], number: Int) {
  proved require @can_leap(), site.is_square_in(@grid.layout), 0 <= number < @leaps.known.size
  proved require @grid.has_shared_square(site.level, cell_of(site.place), sockets)
  proved require @leaps.known[number].before.level == site.level
  proved require @leaps.known[number].before.is_met(@setting(), site.view(@steps))
  claim @has_moved_within(site.tiles, old self)

  proof known_leaps_are_true(self)
  spec earlier = @grid
  known = @leaps.get(number)
  prove known.has_settled_parts(@setting()) and known.follows(@setting(), site.view(@steps))
  @grid.replace_parts(
    sockets,
    known.after.parts,
    site.cells,
    proof_only(site.level),
    proof_only(cell_of(site.place)),
  )
  proof replaced_parts_are_true(earlier, @grid, @rule, site, @steps, known)

  for offset in known.made { @grid.count_page(site.first_page.plus(offset)) }

  @ant = Ant { ..known.after.ant, at: known.after.ant.at.plus(site.cells.low) }
  @steps += known.steps
  @recalled_steps += known.steps
  @balance = known.swing.applied_to(@balance)
}

// Whether nothing would stop the ant during a leap. If so, the lookout takes its notes of the leap.
inline fn Walker.lets_pass(self, number: Int, edit lookout: Lookout) -> Bool {
  known = @leaps.get(number)
  if @balance < known.swing.needed { return false }
  @steps + known.steps < lookout.next_note
    or lookout.lets_pass(@ant.at, @steps, @leaps.hops_of(number))
}

// Crosses a square by smaller moves, and remembers them as a leap if every step was recalled. One
// that's walked may end the era, so then it goes no further.
fn Walker.learn_leap(edit self, site: Site, edit lookout: Lookout) -> Halt {
  proved require @can_leap(), site.is_square_in(@grid.layout)
  claim @has_moved_within(site.tiles, old self)

  (_, before) = @share_square(site)
  spec start = self
  (first_step, walked) = (@steps, @steps - @recalled_steps)
  (first_hop, old_pages) = (@leaps.hops.size, @grid.made.size())
  while @leaps.hops.size - first_hop < max_jumps << (page.shift * site.level) {
    invariant @has_moved_within(site.tiles, start)

    halt = @move_within(site.tiles, site.level, edit lookout)
    if halt is not :going | :outside { return halt }
    if @steps - @recalled_steps > walked { return :going }
    if halt is :outside { break }
  }

  (_, after) = @share_square(site)
  learned = Leap {
    before,
    after,
    steps: @steps - first_step,
    swing: Swing.of(@leaps.hops[first_hop..]),
    made: @grid.made.since(old_pages).map(place => place.minus(site.first_page)),
    first_hop,
    hop_count: @leaps.hops.size - first_hop,
  }

  proof {
    leap.square_stays(before, start.setting(), @grid.tree())
    grid.square_has_its_colors(@grid, site.level, cell_of(site.place))
    leap.leap_seen_once_is_true(learned, @setting(), site.view(first_step))
    known_leaps_are_true(self)
  }

  @leaps.remember(learned)
  @leaps_trees = proof_only(@grid.tree())
  :going
}
