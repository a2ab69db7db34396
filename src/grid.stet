// The endless grid. Tiles are kept in square pages, which are made as the ant comes near them.
import ./ant { Bounds, Point }
import ./page as pages { Page }
import ./tile { Layout, Tile, blank }

const page_shift = pages.shift
const page_side = pages.side
const page_tiles = pages.area

// A page's tiles, and its share of the list and the map, even while those are being regrown.
const page_bytes = 8 * page_tiles + 128

// The pages that were used last are found by position in a square of this side, without hashing.
const recent_side = 16

pub data OutOfMemory {}

// Where a tile is kept. It stays good for the life of the grid.
pub type Slot { page: Int, index: Int }

type Recent { place: Point, page: Int }

pub type Grid {
  pub readonly layout: Layout,
  // Every cell outside these bounds is blank. They're not tight.
  pub readonly extent: Bounds,
  pages: List<Box<Page>>,
  page_at: Map<Point, Int>,
  recent: [Recent; recent_side * recent_side],
  max_pages: Int,
}

pub fn Grid.new(layout: Layout, max_bytes: Int) -> Grid {
  // No page is this far out, since its cells' coordinates wouldn't fit in an Int.
  nowhere = Recent { place: Point { x: Int.min_value(), y: 0 }, page: 0 }
  Grid {
    layout,
    extent: Bounds.of(ant.origin),
    pages: [],
    page_at: Map(),
    recent: [nowhere; recent_side * recent_side],
    max_pages: max_bytes / page_bytes,
  }
}

// Finds the tile in this column and row of tiles, and makes its page if that's new.
pub inline fn Grid.slot(edit self, column: Int, row: Int) -> Slot {
  Slot { page: @page_slot(page_place(column, row)), index: index_in_page(column, row) }
}

// Finds the page at this place, and makes it if it's new.
pub inline fn Grid.page_slot(edit self, place: Point) -> Int {
  at = (place.y & (recent_side - 1)) * recent_side + (place.x & (recent_side - 1))
  if @recent[at].place != place {
    @recent[at] = Recent { place, page: @find_or_add_page(place) }
  }

  @recent[at].page
}

pub inline fn Grid.page(self, slot: Int) -> read Page { @pages[slot].value }

pub inline fn Grid.edit_page(edit self, slot: Int, change: fn(edit Page)) {
  change(edit @pages[slot].value)
}

pub inline fn Grid.load(self, slot: Slot) -> Tile { @pages[slot.page].value[slot.index] }

pub inline fn Grid.store(edit self, slot: Slot, tile: Tile) {
  @pages[slot.page].value[slot.index] = tile
}

pub fn Grid.color(self, cell: Point) -> u8 {
  claim result == if @extent.has(cell) { @stored_color(cell) } else { 0 }

  if not @extent.has(cell) { return 0 }
  (column, row) = (cell.x >> @layout.x_shift, cell.y >> @layout.y_shift)
  page = @page_at.get(page_place(column, row)) else return 0
  @layout.color(@load(Slot { page, index: index_in_page(column, row) }), cell.x, cell.y)
}

// What the pages hold for a cell, in a form that proofs can use.
pub spec fn Grid.stored_color(self, cell: Point) -> u8 {
  opaque
  (column, row) = (cell.x >> @layout.x_shift, cell.y >> @layout.y_shift)
  number = @page_at.get(page_place(column, row)) else return 0
  page = @pages.get(number) else return 0
  @layout.color(page.value[index_in_page(column, row)], cell.x, cell.y)
}

// Calls `visit` with the cells that each tile covers, and the tile, leaving out blank ones.
pub fn Grid.each_tile(self, visit: fn(Bounds, Tile)) {
  for place, page in @page_at {
    for index, tile in @pages[page].value {
      if tile == blank { continue }
      column = place.x * page_side + index % page_side
      row = place.y * page_side + index / page_side
      visit(pages.cells_of(@layout, Point { x: column, y: row }, 1), tile)
    }
  }
}

// Calls `visit` with each cell of a tile that isn't blank, and its color.
pub inline fn Grid.each_painted(self, cells: Bounds, tile: Tile, visit: fn(Point, u8)) {
  for y in cells.low.y..=cells.high.y {
    for x in cells.low.x..=cells.high.x {
      color = @layout.color(tile, x, y)
      if color != 0 { visit(Point { x, y }, color) }
    }
  }
}

// How many cells aren't blank, and the least bounds that hold them and the origin.
pub data Census { painted: Int, bounds: Bounds }

pub fn Grid.census(self) -> Census {
  var painted = 0, bounds = Bounds.of(ant.origin)
  @each_tile((cells, tile) => {
    painted += @layout.painted_count(tile)
    if not (bounds.has(cells.low) and bounds.has(cells.high)) {
      @each_painted(cells, tile, (cell, _) => { bounds = bounds.including(cell) })
    }
  })

  Census { painted, bounds }
}

fn Grid.find_or_add_page(edit self, place: Point) -> Int {
  if @page_at.get(place) is some(page) { return page }
  if @pages.size >= @max_pages { fail OutOfMemory {} }

  cells = pages.cells_of(@layout, place, page_side)
  @extent = @extent.including(cells.low).including(cells.high)
  @page_at[place] = @pages.size
  @pages.push(Box.of([blank; page_tiles]))
  @pages.size - 1
}

inline fn page_place(column: Int, row: Int) -> Point {
  Point { x: column >> page_shift, y: row >> page_shift }
}

inline fn index_in_page(column: Int, row: Int) -> Int {
  (row & (page_side - 1)) * page_side + (column & (page_side - 1))
}
