// What the grid keeps true, and how a square of its parts can be read by their ids alone.
part of grid

spec fn is_in_order(
  trees: Tree,
  recent: [[Recent; recent_side * recent_side]; recent_levels],
  layout: Layout,
  extent: Bounds,
) -> Bool {
  trees.is_sound()
    and (every level, entries in recent {
      every entry in entries {
        entry.place.x == unused_column
          or is_owned(entry.id)
            and trees.id_at(Address { level, place: cell_of(entry.place) }) == entry.id
      }
    })
    and every place: Cell {
      trees.id_at(page_address(place)) == nothing or is_page_within(layout, place, extent)
    }
}

spec fn is_page_within(layout: Layout, place: Cell, extent: Bounds) -> Bool {
  cells = layout.area_of(Cell { x: 8 * place.x, y: 8 * place.y }, 8)
  is_within(cells.low, extent) and is_within(moved(cells.end, Cell { x: -1, y: -1 }), extent)
}

pub proof fn paint_is_within_extent(grid: Grid, cell: Cell) {
  claim is_within(cell, grid.extent) or grid.color_of(cell) == 0
}

spec fn address_above(place: Point, level: Level) -> Address {
  Address { level, place: cell_of(above(place, level)) }
}

proof fn one_level_further(place: Point, level: Int) {
  require 0 <= level < 20
  claim address_above(place, level).parent() == address_above(place, level + 1)
}

spec fn root_address(trees: Tree, quadrant: Int) -> Address {
  Address { level: trees.height, place: Cell { x: quadrant % 2 - 1, y: quadrant / 2 - 1 } }
}

spec fn Grid.has_no_recents(self, highest: Int) -> Bool {
  every level, entries in @recent { level > highest or entries == no_recents }
}

spec fn Grid.has_same_ids_below(self, earlier: Grid, level: Int) -> Bool {
  every at: Address {
    if at.level < level and at.level <= earlier.height {
      @tree().id_at(at) == earlier.tree().id_at(at)
    }
  }
}

// Whether no tile has changed, and nor has any id on this level or above.
spec fn Grid.has_shared_below(self, earlier: Grid, level: Int) -> Bool {
  @is_in_era_of(earlier)
    and @height == earlier.height
    and @tree().has_same_tiles(earlier.tree())
    and every at: Address {
      at.level < level or @tree().id_at(at) == earlier.tree().id_at(at)
    }
}

// The same, except that the part at this address is now shared.
spec fn Grid.has_shared(self, earlier: Grid, at: Address) -> Bool {
  @is_in_era_of(earlier)
    and @height == earlier.height
    and @tree().has_same_tiles(earlier.tree())
    and not is_owned(@tree().id_at(at))
    and every other: Address {
      other.level < at.level or other == at or @tree().id_at(other) == earlier.tree().id_at(other)
    }
}

// `begun` is `before` with the node marked, and `after` has all of its parts marked too.
proof fn node_is_closed(trees: Tree, at: Address, before: Marked, begun: Marked, after: Marked) {
  spec node = trees.id_at(at)

  require trees.is_sound(), 1 <= at.level <= trees.height, before.is_closed(trees, at.level)
  require every id: Id {
    if begun.has(1, id) { id == node or before.has(1, id) }
  }

  require after.is_closed(trees, at.level - 1), after.has_all_of(before, trees)
  require after.is_same_above(begun, trees, at.level - 1)
  require every index in 0..64 { after.has(at.level - 1, trees.child(node, index)) }

  claim after.is_closed(trees, at.level)
}

// Whether the page is the part at this address, or is one of its parts.
spec fn is_page_of(at: Address, place: Cell) -> Bool {
  page_address(place) == at or page_address(place).parent() == at
}

// The first tile of a part on level 0 or 1, and how many it has on a side.
pub spec fn first_tile_of(level: Int, place: Cell) -> Cell {
  if level == 0 {
    Cell { x: 8 * place.x, y: 8 * place.y }
  } else {
    Cell { x: 64 * place.x, y: 64 * place.y }
  }
}

pub spec fn area_of_square(layout: Layout, level: Int, place: Cell) -> history.Area {
  layout.area_of(first_tile_of(level, place), if level == 0 { 16 } else { 128 })
}

proof fn part_is_in_square(layout: Layout, level: Int, place: Cell, quarter: Int) {
  require 0 <= level <= 1, 0 <= quarter < 4

  spec at = Address { level, place: corner_of_square(place, quarter) }
  spec area = area_of_square(layout, level, place)
  claim every cell: Cell {
    if is_page_of(at, up(layout.tile_of(cell))) { area.has(cell) }
  }

  claim every page_place: Cell {
    cells = layout.area_of(Cell { x: 8 * page_place.x, y: 8 * page_place.y }, 8)
    if is_page_of(at, page_place) {
      area.has(cells.low) and area.has(moved(cells.end, Cell { x: -1, y: -1 }))
    }
  }
}

proof fn look_at_socket(trees: Tree, at: Address) {
  require trees.is_sound(), at.level >= 0, is_owned(trees.id_at(at.parent()))

  spec (id, holder) = (trees.id_at(at), trees.id_at(at.parent()))
  claim at.level < trees.height <= 20 and trees.holds(at.level, id) and trees.nodes.holds(holder)
  claim id == trees.child(holder, index_of(at.place)) and (at.level == 0 or id != holder)
}

// The color of a cell that's measured from the corner of a square of parts with these ids.
pub spec fn color_in_square(
  trees: Tree,
  layout: Layout,
  level: Int,
  ids: [Id],
  offset: Cell,
) -> u8 {
  opaque
  tile = layout.tile_of(offset)
  id = ids.get(patch.quarter_at(if level == 0 { up(tile) } else { up(up(tile)) })) else nothing
  page_id = if level == 0 { id } else { trees.child(id, index_of(up(tile))) }
  layout.color_of(trees.tile_on(page_id, index_of(tile)), offset)
}

pub spec fn offsets_in_square(layout: Layout, level: Int) -> history.Area {
  area_of_square(layout, level, Cell { x: 0, y: 0 })
}

pub proof fn square_has_its_colors(grid: Grid, level: Int, place: Cell) {
  require 0 <= level <= 1

  spec corner = area_of_square(grid.layout, level, place).low
  claim area_of_square(grid.layout, level, place)
    == offsets_in_square(grid.layout, level).moved(corner)

  claim every offset: Cell {
    if offsets_in_square(grid.layout, level).has(offset) {
      grid.color_of(moved(offset, corner))
        == color_in_square(grid.tree(), grid.layout, level, grid.square_at(level, place), offset)
    }
  } by {
    if offsets_in_square(grid.layout, level).has(offset) {
      cell_has_its_color(grid, level, place, offset)
    }
  }
}

proof fn cell_has_its_color(grid: Grid, level: Int, place: Cell, offset: Cell) {
  require 0 <= level <= 1, offsets_in_square(grid.layout, level).has(offset)

  spec cell = moved(offset, area_of_square(grid.layout, level, place).low)
  claim grid.color_of(cell)
    == color_in_square(grid.tree(), grid.layout, level, grid.square_at(level, place), offset)

  (layout, first) = (grid.layout, first_tile_of(level, place))
  (inner, tile) = (layout.tile_of(offset), layout.tile_of(cell))
  prove tile == moved(inner, first)
  prove every one: Tile { layout.color_of(one, cell) == layout.color_of(one, offset) }

  prove index_of(tile) == index_of(inner)
  quarter = if level == 0 { up(inner) } else { up(up(inner)) }
  prove 0 <= quarter.x < 2 and 0 <= quarter.y < 2
  prove corner_of_square(place, patch.quarter_at(quarter))
    == if level == 0 { up(tile) } else { up(up(tile)) }
  prove level == 0 or index_of(up(tile)) == index_of(up(inner))
  look_at(grid.tree(), page_address(up(tile)))
}

pub proof fn shared_square_is_settled(grid: Grid, level: Int, place: Cell, sockets: [Socket; 4]) {
  require 0 <= level <= 1, grid.has_shared_square(level, place, sockets)
  claim every id in grid.square_at(level, place) { grid.tree().is_settled(level, id) }

  prove every socket in sockets { grid.tree().is_settled(level, grid.tree().id_at(socket.at)) } by {
    look_at_socket(grid.tree(), socket.at)
    if level == 1 { look_below(grid.tree(), socket.at) }
  }
}

// Until a sweep, settled ids go on standing for the same colors.
pub proof fn settled_square_stays(
  earlier: Tree,
  trees: Tree,
  layout: Layout,
  level: Int,
  ids: [Id; 4],
) {
  require trees.keeps_shared(earlier), every id in ids { earlier.is_settled(level, id) }
  claim every id in ids { trees.is_settled(level, id) }
  claim every offset: Cell {
    color_in_square(trees, layout, level, ids, offset)
      == color_in_square(earlier, layout, level, ids, offset)
  }
}
