// Why the bench and the grid are true between them, all through a stroll.
part of stroll

spec fn field_area() -> Area {
  Area { low: cell_of(field.low), end: moved(cell_of(field.high), Cell { x: 1, y: 1 }) }
}

spec fn is_aligned(anchor: Point) -> Bool {
  anchor.x.floor_mod(8) == 0 and anchor.y.floor_mod(8) == 0
}

spec fn page_of(layout: Layout, cell: Cell) -> Cell { up(layout.tile_of(cell)) }

pub spec fn Stroll.is_fresh(self, start: Ant, steps: Int) -> Bool {
  @ant.steps == steps
    and @laid.size == 0
    and is_aligned(@anchor)
    and ant_in(@ant.pose, cell_of(@anchor)) == place_of(start)
    and field_area().has(cell_at(spot_of(@ant.pose)))
}

spec fn Stroll.is_placed(self, rule: Rule) -> Bool {
  @ant.steps >= 0
    and is_aligned(@anchor)
    and ant_in(@ant.pose, cell_of(@anchor)) == ant_at(rule, @ant.steps)
    and widened(field_area()).has(cell_at(spot_of(@ant.pose)))
}

spec fn is_among(laid: [Point], place: Cell) -> Bool {
  any one in laid { cell_of(one) == place }
}

// Whether this cell of the grid is out on the bench, if these pages are.
spec fn Stroll.is_out(self, laid: [Point], layout: Layout, cell: Cell) -> Bool {
  field_area().has(seen_from(cell_of(@anchor), cell)) and is_among(laid, page_of(layout, cell))
}

spec fn Stroll.has_out(self, laid: [Point], bench: Bench, grid: Grid) -> Bool {
  bench.rule.colors <= 1 << grid.layout.bits
    and (every at, place in laid {
      place.x != unused_column and every before in 0..at { laid[before] != place }
    })
    and every cell: Cell { @is_true_at(laid, bench, grid, cell) }
}

spec fn Stroll.is_true_at(self, laid: [Point], bench: Bench, grid: Grid, cell: Cell) -> Bool {
  on_bench = seen_from(cell_of(@anchor), cell)
  color = color_on(bench.cells(), on_bench)
  if @is_out(laid, grid.layout, cell) { return color == color_at(bench.rule, @ant.steps, cell) }
  patch.is_bare_at(bench.rule, grid.layout, on_bench, color)
    and grid.color_of(cell) == color_at(bench.rule, @ant.steps, cell)
}

proof fn nothing_is_out(stroll: Stroll, bench: Bench, grid: Grid) {
  require stroll.has_out([], bench, grid)
  claim patch.is_bare(bench, grid.layout) and grid.shows(bench.rule, stroll.ant.steps)

  prove every cell: Cell {
    patch.is_bare_at(bench.rule, grid.layout, cell, color_on(bench.cells(), cell))
  } by {
    prove stroll.is_true_at([], bench, grid, moved(cell, cell_of(stroll.anchor)))
  }
}

pub proof fn true_stroll_can_walk(stroll: Stroll, bench: Bench, grid: Grid) {
  require stroll.is_true(bench, grid)
  claim bench.can_walk(stroll.ant)

  prove every cell: Cell {
    board.is_color_or_wall(bench.rule, color_on(bench.cells(), cell))
  } by {
    prove stroll.is_true_at(stroll.laid, bench, grid, moved(cell, cell_of(stroll.anchor)))
  }

  board.suits_by_cells(bench.rule, board_of(bench.cells(), stroll.ant.pose))
}

// Single steps on the bench keep a stroll true.
pub proof fn walked_stroll_is_true(
  before: Stroll,
  earlier: Bench,
  after: Stroll,
  bench: Bench,
  grid: Grid,
) {
  require before.is_true(earlier, grid), after == Stroll { ..before, ant: after.ant }
  require bench.has_walked(after.ant, earlier, before.ant)
  claim after.is_true(bench, grid) and after.ant.steps >= before.ant.steps

  anchor = cell_of(before.anchor)
  (first, last) =
    (board_of(earlier.cells(), before.ant.pose), board_of(bench.cells(), after.ant.pose))
  prove every cell: Cell {
    if widened(field_area()).has(cell) and color_on(first.cells, cell) != wall {
      field_area().has(cell)
        and color_on(first.cells, cell)
          == color_at(bench.rule, before.ant.steps, moved(cell, anchor))
    }
  } by {
    prove before.is_true_at(before.laid, earlier, grid, moved(cell, anchor))
  }

  board.board_follows_history(
    bench.rule,
    before.ant.steps,
    anchor,
    field_area(),
    first,
    after.ant.steps - before.ant.steps,
    last,
  )
  prove every cell: Cell { after.is_true_at(after.laid, bench, grid, cell) }
}

proof fn wall_is_not_laid(stroll: Stroll, bench: Bench, grid: Grid) {
  spec cell = ant_in(stroll.ant.pose, cell_of(stroll.anchor)).at

  require stroll.is_true(bench, grid), bench.cells()[spot_of(stroll.ant.pose)] == wall

  claim not stroll.is_out(stroll.laid, grid.layout, cell)
}

// As much of a page as is in the field. Its cells are measured on the bench.
spec data Plot { layout: Layout, anchor: Cell, place: Cell }

spec fn Plot.whole_page(self) -> Area {
  first_tile = Cell { x: 8 * @place.x, y: 8 * @place.y }
  @layout.area_of(first_tile, 8).moved(Cell { x: -@anchor.x, y: -@anchor.y })
}

spec fn Plot.has(self, cell: Cell) -> Bool { field_area().has(cell) and @whole_page().has(cell) }

// Which of the page's tiles has the cell.
spec fn Plot.index_at(self, cell: Cell) -> Int {
  opaque

  claim 0 <= result < 64

  index_of(@layout.tile_of(moved(cell, @anchor)))
}

spec fn Plot.color_in(self, tile: Tile, cell: Cell) -> u8 {
  opaque
  @layout.color_of(tile, moved(cell, @anchor))
}

// Whether the first `count` tiles have been laid, and nothing else has changed.
spec fn Plot.is_laid(self, count: Int, tiles: Page, cells: [u8], before: [u8]) -> Bool {
  every cell: Cell {
    color_on(cells, cell)
      == if @has(cell) and @index_at(cell) < count {
        @color_in(tiles[@index_at(cell)], cell)
      } else {
        color_on(before, cell)
      }
  }
}

// Whether the first `count` tiles have been taken up, and nothing else has changed.
spec fn Plot.is_taken_up(
  self,
  count: Int,
  tiles: Page,
  stale: Page,
  cells: [u8],
  before: [u8],
) -> Bool {
  every cell: Cell {
    index = @index_at(cell)
    if @has(cell) and index < count {
      color_on(cells, cell) == wall and @color_in(tiles[index], cell) == color_on(before, cell)
    } else {
      color_on(cells, cell) == color_on(before, cell)
        and (not @whole_page().has(cell) or tiles[index] == stale[index])
    }
  }
}

proof fn whole_page_is_in_field(plot: Plot) {
  spec corner = plot.whole_page().low
  claim every cell: Cell {
    plot.whole_page().has(cell) == page.is_in_rows(plot.layout, 8, seen_from(corner, cell))
  }

  claim every tiles: Page {
    every cell: Cell {
      if plot.whole_page().has(cell) {
        plot.color_in(tiles[plot.index_at(cell)], cell)
          == page.color_on_page(plot.layout, tiles, seen_from(corner, cell))
      }
    }
  }
}

// A tile is never partly in the field.
proof fn tile_is_in_or_out(plot: Plot, index: Int, corner: Cell) {
  require 0 <= index < 64, plot.anchor.x.floor_mod(8) == 0, plot.anchor.y.floor_mod(8) == 0
  require corner
    == moved(plot.whole_page().low, plot.layout.corner_of(Cell { x: index % 8, y: index / 8 }))
  claim every cell: Cell { plot.agrees_with_tile(index, corner, cell) }

  place = Address { level: 0, place: plot.place }.child(index).place
  prove moved(corner, plot.anchor) == plot.layout.corner_of(place)
  prove every cell: Cell { plot.agrees_with_tile(index, corner, cell) } by {
    (on_grid, offset) = (moved(cell, plot.anchor), seen_from(corner, cell))

    cell_is_in_plot(plot, on_grid)
    prove if plot.layout.has(offset) { field_area().has(cell) == field_area().has(corner) }
  }
}

spec fn Plot.agrees_with_tile(self, index: Int, corner: Cell, cell: Cell) -> Bool {
  offset = seen_from(corner, cell)
  @layout.has(offset) == (@whole_page().has(cell) and @index_at(cell) == index)
    and if @layout.has(offset) {
      field_area().has(cell) == field_area().has(corner) and every one: Tile {
        @color_in(one, cell) == @layout.color_in(one, offset.x, offset.y)
      }
    }
}

// The same cell, on the grid and on the bench.
proof fn cell_is_in_plot(plot: Plot, cell: Cell) {
  spec on_bench = seen_from(plot.anchor, cell)
  claim plot.whole_page().has(on_bench) == (page_of(plot.layout, cell) == plot.place)

  claim plot.index_at(on_bench) == index_of(plot.layout.tile_of(cell))
  claim every one: Tile {
    plot.color_in(one, on_bench) == plot.layout.color_of(one, cell)
  }
}

spec fn Stroll.plot(self, layout: Layout, place: Point) -> Plot {
  Plot { layout, anchor: cell_of(@anchor), place: cell_of(place) }
}

spec fn is_page_at(grid: Grid, place: Point, tiles: Page) -> Bool {
  every one: Cell {
    if up(one) == cell_of(place) { tiles[index_of(one)] == grid.tree().tile_at(one) }
  }
}

proof fn page_is_laid(
  before: Stroll,
  bare: Bench,
  earlier: Grid,
  after: Stroll,
  bench: Bench,
  grid: Grid,
  place: Point,
  tiles: Page,
) {
  require before.is_true(bare, earlier),
    not is_among(before.laid, cell_of(place)),
    place.x != unused_column
  require after.ant == before.ant,
    after.anchor == before.anchor,
    after.laid == before.laid + [place]
  require grid.only_owns_more_than(earlier), is_page_at(grid, place, tiles), bench.rule == bare.rule
  require before.plot(grid.layout, place).is_laid(page.area, tiles, bench.cells(), bare.cells())
  claim after.is_true(bench, grid)

  prove every cell: Cell { after.is_true_at(after.laid, bench, grid, cell) } by {
    prove before.is_true_at(before.laid, bare, earlier, cell)
    cell_is_in_plot(before.plot(grid.layout, place), cell)
  }
}

proof fn laid_colors_fit(stroll: Stroll, laid: [Point], bench: Bench, grid: Grid) {
  require laid.size > 0, stroll.has_out(laid, bench, grid)

  spec plot = stroll.plot(grid.layout, laid[0])
  claim every cell: Cell {
    if plot.has(cell) { grid.layout.fits(color_on(bench.cells(), cell)) }
  } by {
    prove stroll.is_true_at(laid, bench, grid, moved(cell, plot.anchor))
  }
}

proof fn page_is_taken_up(
  stroll: Stroll,
  laid: [Point],
  laid_out: Bench,
  earlier: Grid,
  stale: Page,
  bench: Bench,
  grid: Grid,
  tiles: Page,
) {
  require laid.size > 0,
    stroll.has_out(laid, laid_out, earlier),
    is_page_at(earlier, laid[0], stale)
  require bench.rule == laid_out.rule, grid.layout == earlier.layout
  require stroll.plot(grid.layout, laid[0])
    .is_taken_up(page.area, tiles, stale, bench.cells(), laid_out.cells())
  require every one: Cell {
    grid.tree().tile_at(one)
      == if up(one) == cell_of(laid[0]) {
        tiles[index_of(one)]
      } else {
        earlier.tree().tile_at(one)
      }
  }

  claim stroll.has_out(laid[1..], bench, grid)

  prove every cell: Cell { stroll.is_true_at(laid[1..], bench, grid, cell) } by {
    prove stroll.is_true_at(laid, laid_out, earlier, cell)
    cell_is_in_plot(stroll.plot(grid.layout, laid[0]), cell)
  }
}
