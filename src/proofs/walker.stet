// Why a jump or a leap keeps the grid true.
part of walker

spec fn has_tiles(grid: Grid, place: Cell, tiles: [Tile; 4]) -> Bool {
  every quarter, tile in tiles {
    grid.tree().tile_at(corner_of_square(place, quarter)) == tile
  }
}

proof fn cell_is_in_patch(layout: Layout, place: Cell, cell: Cell) {
  spec offset = seen_from(place, layout.tile_of(cell))
  claim layout.area_of(place, 2).has(cell) == (0 <= offset.x < 2 and 0 <= offset.y < 2) by {
    cases layout
  }

  claim if layout.area_of(place, 2).has(cell) {
    corner_of_square(place, patch.quarter_at(offset)) == layout.tile_of(cell)
  }
}

proof fn loaded_tiles_are_true(grid: Grid, rule: Rule, time: Int, place: Cell, tiles: [Tile; 4]) {
  require grid.shows(rule, time), has_tiles(grid, place, tiles)
  claim patch.are_true(tiles, rule, grid.layout, place, time)

  prove every cell: Cell {
    if grid.layout.area_of(place, 2).has(cell) {
      tiles[patch.quarter_at(seen_from(place, grid.layout.tile_of(cell)))]
        == grid.tree().tile_at(grid.layout.tile_of(cell))
    }
  } by {
    cell_is_in_patch(grid.layout, place, cell)
  }
}

proof fn stored_tiles_are_true(
  earlier: Grid,
  grid: Grid,
  rule: Rule,
  time: Int,
  later: Int,
  place: Cell,
  tiles: [Tile; 4],
) {
  spec layout = grid.layout

  require earlier.shows(rule, time), earlier.layout == layout, has_tiles(grid, place, tiles)
  require stays_within(rule, time, later, layout.area_of(place, 2)),
    patch.are_true(tiles, rule, layout, place, later)
  require every other: Cell {
    offset = seen_from(place, other)
    0 <= offset.x < 2 and 0 <= offset.y < 2
      or grid.tree().tile_at(other) == earlier.tree().tile_at(other)
  }

  claim grid.shows(rule, later)

  history.rest_is_unchanged(rule, time, later, layout.area_of(place, 2))
  prove every cell: Cell { grid.color_of(cell) == color_at(rule, later, cell) } by {
    cell_is_in_patch(layout, place, cell)
    prove earlier.color_of(cell) == color_at(rule, time, cell)
  }
}
