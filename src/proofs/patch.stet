// Why a crossing that's walked once on the bench is true wherever its patch comes up.
part of patch

// The color that the tiles give a cell of the bed.
spec fn color_in_bed(layout: Layout, tiles: [Tile; 4], cell: Cell) -> u8 {
  layout.color_of(tiles[quarter_in_bed(layout, cell)], cell)
}

spec fn quarter_in_bed(layout: Layout, cell: Cell) -> Int {
  quarter_at(layout.tile_of(seen_from(bed(layout).low, cell)))
}

// Whether the bench has the colors of the first `count` tiles.
spec fn are_laid(layout: Layout, tiles: [Tile; 4], count: Int, cells: [u8]) -> Bool {
  every cell: Cell {
    if bed(layout).has(cell) and quarter_in_bed(layout, cell) < count {
      color_on(cells, cell) == color_in_bed(layout, tiles, cell)
    }
  }
}

spec fn is_same_outside_bed(layout: Layout, cells: [u8], before: [u8]) -> Bool {
  every cell: Cell {
    bed(layout).has(cell) or color_on(cells, cell) == color_on(before, cell)
  }
}

proof fn quarter_is_a_tile(layout: Layout, quarter: Int) {
  require 0 <= quarter < 4

  spec corner = board.cell_at(start_of(layout, quarter))
  claim bench.has_room(layout, start_of(layout, quarter), 1)
  claim every cell: Cell {
    offset = seen_from(corner, cell)
    layout.has(offset) == (bed(layout).has(cell) and quarter_in_bed(layout, cell) == quarter)
      and if layout.has(offset) {
        offset == seen_from(layout.corner_of(layout.tile_of(cell)), cell)
      }
  }
}

// Whether the patch and nothing else is on the board.
spec fn Patch.is_on(self, rule: Rule, layout: Layout, first: Board) -> Bool {
  first == board_of(first.cells, @ant)
    and first.cells.size == bench.side * bench.side
    and are_laid(layout, @tiles, 4, first.cells)
    and every cell: Cell { is_bare_at(rule, layout, cell, color_on(first.cells, cell)) }
}

// The same fact about the tiles, by cells of the grid and by cells of the bed.
proof fn true_in_bed(tiles: [Tile; 4], rule: Rule, layout: Layout, place: Cell, time: Int) {
  spec anchor = seen_from(bed(layout).low, layout.corner_of(place))
  claim are_true(tiles, rule, layout, place, time) == every cell: Cell {
    if bed(layout).has(cell) {
      color_in_bed(layout, tiles, cell) == color_at(rule, time, moved(cell, anchor))
    }
  }

  prove every cell: Cell {
    if layout.area_of(place, 2).has(cell) {
      layout.color_of(tiles[quarter_at(seen_from(place, layout.tile_of(cell)))], cell)
        == color_in_bed(layout, tiles, seen_from(anchor, cell))
    }
  } by {
    cases layout
  }
}

proof fn patch_suits_its_rule(patch: Patch, rule: Rule, layout: Layout) {
  require any time: Whole { patch.is_met_at(rule, layout, time.value) }
  claim 0 <= stance_of(patch.ant) < 4 * rule.states
  claim every cell: Cell {
    if bed(layout).has(cell) { color_in_bed(layout, patch.tiles, cell) < rule.colors }
  }

  prove every time: Whole {
    if patch.is_met_at(rule, layout, time.value) {
      every cell: Cell {
        if bed(layout).has(cell) { color_in_bed(layout, patch.tiles, cell) < rule.colors }
      }
    }
  } by {
    true_in_bed(
      patch.tiles,
      rule,
      layout,
      place_around(layout, ant_at(rule, time.value).at),
      time.value,
    )
  }
}

proof fn laid_patch_shows(patch: Patch, rule: Rule, layout: Layout, time: Int, first: Board) {
  require patch.is_met_at(rule, layout, time), patch.is_on(rule, layout, first)

  spec anchor = anchor_around(layout, ant_at(rule, time).at)
  claim first.shows(rule, time, anchor, bed(layout))
  claim every cell: Cell { first.is_open(bed(layout), cell) == bed(layout).has(cell) }

  true_in_bed(patch.tiles, rule, layout, place_around(layout, ant_at(rule, time).at), time)
  prove bed(layout).has(board.cell_at(first.at))
}

spec fn has_just_the_bed(rule: Rule, layout: Layout, cells: [u8]) -> Bool {
  every cell: Cell {
    if bed(layout).has(cell) {
      color_on(cells, cell) < rule.colors
    } else {
      color_on(cells, cell) == bench.wall
    }
  }
}

proof fn walls_stay(
  patch: Patch,
  rule: Rule,
  layout: Layout,
  first: Board,
  steps: Int,
  last: Board,
) {
  require any time: Whole { patch.is_met_at(rule, layout, time.value) }
  require patch.is_on(rule, layout, first), first.after(rule, steps) == last
  claim has_just_the_bed(rule, layout, last.cells)

  prove every time: Whole {
    if patch.is_met_at(rule, layout, time.value) { has_just_the_bed(rule, layout, last.cells) }
  } by {
    if patch.is_met_at(rule, layout, time.value) {
      anchor = anchor_around(layout, ant_at(rule, time.value).at)
      laid_patch_shows(patch, rule, layout, time.value, first)
      board.board_follows_history(rule, time.value, anchor, bed(layout), first, steps, last)
    }
  }
}

proof fn crossing_follows(
  patch: Patch,
  rule: Rule,
  layout: Layout,
  time: Int,
  first: Board,
  last: Board,
  crossing: Crossing,
) {
  spec (start, end) = (board.cell_at(first.at), board.cell_at(last.at))

  require patch.is_met_at(rule, layout, time), patch.is_on(rule, layout, first)
  require first.after(rule, crossing.hop.steps) == last,
    are_laid(layout, crossing.tiles, 4, last.cells)
  require moved(start, Cell { x: crossing.hop.dx, y: crossing.hop.dy }) == end
  require ant_in(crossing.next_entrance, anchor_around(layout, end))
    == board.ant_on(last.at, last.stance, Cell { x: 0, y: 0 })

  claim crossing.follows(rule, layout, time)

  place = place_around(layout, ant_at(rule, time).at)
  anchor = anchor_around(layout, ant_at(rule, time).at)
  later = time + crossing.hop.steps
  laid_patch_shows(patch, rule, layout, time, first)
  board.board_follows_history(rule, time, anchor, bed(layout), first, crossing.hop.steps, last)
  true_in_bed(crossing.tiles, rule, layout, place, later)
  prove bed(layout).moved(anchor) == layout.area_of(place, 2)
  prove anchor_around(layout, moved(end, anchor)) == moved(anchor_around(layout, end), anchor)
}
