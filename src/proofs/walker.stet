// Why a jump or a leap keeps the grid true.
part of walker

spec fn has_tiles(grid: Grid, place: Cell, tiles: [Tile; 4]) -> Bool {
  every quarter, tile in tiles {
    grid.tree().tile_at(corner_of_square(place, quarter)) == tile
  }
}

proof fn cell_is_in_patch(layout: Layout, place: Cell, cell: Cell) {
  spec offset = seen_from(place, layout.tile_of(cell))
  claim layout.area_of(place, 2).has(cell) == (0 <= offset.x < 2 and 0 <= offset.y < 2)

  claim if layout.area_of(place, 2).has(cell) {
    corner_of_square(place, patch.quarter_at(offset)) == layout.tile_of(cell)
  }
}

proof fn loaded_tiles_are_true(grid: Grid, rule: Rule, time: Int, place: Cell, tiles: [Tile; 4]) {
  require grid.shows(rule, time), has_tiles(grid, place, tiles)
  claim patch.are_true(tiles, rule, grid.layout, place, time)

  prove every cell: Cell {
    if grid.layout.area_of(place, 2).has(cell) {
      tiles[patch.quarter_at(seen_from(place, grid.layout.tile_of(cell)))]
        == grid.tree().tile_at(grid.layout.tile_of(cell))
    }
  }
}

proof fn stored_tiles_are_true(
  earlier: Grid,
  grid: Grid,
  rule: Rule,
  time: Int,
  later: Int,
  place: Cell,
  tiles: [Tile; 4],
) {
  spec layout = grid.layout

  require earlier.shows(rule, time), earlier.layout == layout, has_tiles(grid, place, tiles)
  require stays_within(rule, time, later, layout.area_of(place, 2)),
    patch.are_true(tiles, rule, layout, place, later)
  require every other: Cell {
    offset = seen_from(place, other)
    0 <= offset.x < 2 and 0 <= offset.y < 2
      or grid.tree().tile_at(other) == earlier.tree().tile_at(other)
  }

  claim grid.shows(rule, later)

  history.rest_is_unchanged(rule, time, later, layout.area_of(place, 2))
  prove every cell: Cell { grid.color_of(cell) == color_at(rule, later, cell) } by {
    cell_is_in_patch(layout, place, cell)
  }
}

spec fn Walker.setting(self) -> Setting {
  Setting { trees: @grid.tree(), layout: @grid.layout, rule: @rule }
}

proof fn known_leaps_are_true(walker: Walker) {
  require walker.leaps.era.sweeps == walker.grid.sweeps
  claim leap.are_true(walker.leaps.known, walker.setting())

  earlier = Setting { ..walker.setting(), trees: walker.leaps_trees }
  leap.leaps_stay_true(walker.leaps.known, earlier, walker.grid.tree())
}

proof fn replaced_parts_are_true(
  earlier: Grid,
  after: Grid,
  rule: Rule,
  site: Site,
  time: Int,
  known: Leap,
) {
  spec (layout, place) = (earlier.layout, cell_of(site.place))
  spec setting = Setting { trees: earlier.tree(), layout, rule }

  require earlier.shows(rule, time), site.is_square_in(layout), known.before.level == site.level
  require known.has_settled_parts(setting), known.follows(setting, site.view(time))
  require after.is_in_era_of(earlier), after.square_at(site.level, place) == known.after.parts
  require every cell: Cell {
    site.area(layout).has(cell) or after.color_of(cell) == earlier.color_of(cell)
  }

  claim after.shows(rule, time + known.steps)
  claim stays_within(rule, time, time + known.steps, site.area(layout))

  view = site.view(time + known.steps)
  grid.square_has_its_colors(after, site.level, place)
  leap.square_stays(known.after, setting, after.tree())
  prove known.after.is_met(Setting { ..setting, trees: after.tree() }, view)
  history.rest_is_unchanged(rule, time, view.time, site.area(layout))
  prove every cell: Cell { after.color_of(cell) == color_at(rule, view.time, cell) } by {
    offset = seen_from(view.corner, cell)
    if site.area(layout).has(cell) {
      prove after.color_of(moved(offset, view.corner)) == view.color(rule, offset)
    }
  }
}
