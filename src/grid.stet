// The endless grid. Tiles are kept in square pages, which are made as the ant comes near them.
//
// The pages are the leaves of four trees, one for each quadrant. A page is at level 0, and a node
// at any other level is a square of 8 by 8 parts from the level below. Orderly ground has few kinds
// of page or node, so now and then they're all shared, and one is copied again when it's to be
// edited.
import ./ant { Bounds, Point }
import ./chronicle { Chronicle }
import ./page { Page }
import ./pool { Id, Marks, Pool, is_owned, nothing }
import ./tree { Node }
import ./tile { Layout, Tile, blank }

// A page's tiles, and its share of the nodes and the lists. It's counted even if it gets shared.
const page_bytes = 8 * page.area + 128

// On the lowest levels, the owned parts that were used last are found by position in a square of
// this side, without going down the tree.
const recent_side = 4
const recent_levels = 3

// The grid is tidied once it has grown by at least this many blocks.
const min_slack = 512

pub data OutOfMemory {}

// Where a tile is kept. It stays good until its page is next shared.
pub type Slot { page: Id, index: Int }

// A page or a node. Its place is its column and row among the parts of its level.
pub data Part { level: Int, place: Point, id: Id }

// A root on the highest level covers every cell of its quadrant.
type Level = Int where 0 <= it <= 20

type Recent { place: Point, id: Id }

// No part is this far out, since its cells' coordinates wouldn't fit in an Int.
const no_recents =
  [Recent { place: Point { x: Int.min_value(), y: 0 }, id: nothing }; recent_side * recent_side]

pub type Grid {
  pub readonly layout: Layout,
  // Every cell outside these bounds is blank. They're not tight.
  pub readonly extent: Bounds = Bounds.of(ant.origin),
  // The places of the pages, in the order that they were made.
  pub readonly made: Chronicle,
  // Each sweep frees ids, which then come to stand for other parts.
  pub readonly sweeps: Int = 0,
  pages: Pool<Page>,
  nodes: Pool<Node>,
  // The roots are at this level, in columns and rows -1 and 0. Only an owned node has owned parts.
  height: Level = 1,
  roots: [Id; 4] = [nothing; 4],
  recent: [[Recent; recent_side * recent_side]; recent_levels] = [no_recents; recent_levels],
  max_pages: Int,
  blocks_at_next_sweep: Int = min_slack,
  pages_at_next_sharing: Int = 0,
}

pub fn Grid.new(layout: Layout, max_bytes: Int) -> Grid {
  Grid {
    layout,
    made: Chronicle.new(),
    pages: Pool.new([blank; page.area]),
    nodes: Pool.new([nothing; page.area]),
    max_pages: max_bytes / page_bytes,
  }
}

// Finds the tile in this column and row of tiles, and makes its page if that's new.
pub inline fn Grid.slot(edit self, column: Int, row: Int) -> Slot {
  place = Point { x: column, y: row }
  Slot { page: @own_page(above(place, 1)), index: index_in_parent(place) }
}

// Does the same for the four tiles of a patch, from its south-west one.
pub inline fn Grid.patch_slots(edit self, place: Point) -> [Slot; 4] {
  first = @slot(place.x, place.y)
  if first.index % page.side < page.side - 1 and first.index < page.area - page.side - 1 {
    return [
      first,
      Slot { ..first, index: first.index + 1 },
      Slot { ..first, index: first.index + page.side },
      Slot { ..first, index: first.index + page.side + 1 },
    ]
  }

  [first, @slot(place.x + 1, place.y), @slot(place.x, place.y + 1), @slot(place.x + 1, place.y + 1)]
}

pub inline fn Grid.load(self, slot: Slot) -> Tile { @pages.block(slot.page)[slot.index] }

pub inline fn Grid.store(edit self, slot: Slot, tile: Tile) {
  @pages.block(slot.page)[slot.index] = tile
}

// Gets the page at this place ready to be edited, and makes it if it's new.
pub inline fn Grid.own_page(edit self, place: Point) -> Id {
  at = index_in_recent(place)
  if @recent[0][at].place != place { @recent[0][at] = Recent { place, id: @fetch_page(place) } }
  @recent[0][at].id
}

pub inline fn Grid.page(self, id: Id) -> read Page { @pages.block(id) }

pub inline fn Grid.edit_page(edit self, id: Id, change: fn(edit Page)) {
  require is_owned(id)

  change(edit @pages.block(id))
}

pub fn Grid.color(self, cell: Point) -> u8 {
  claim result == if @extent.has(cell) { @stored_color(cell) } else { 0 }

  if not @extent.has(cell) { return 0 }
  place = Point { x: cell.x >> @layout.x_shift, y: cell.y >> @layout.y_shift }
  @layout.color(@page(@find_page(above(place, 1)))[index_in_parent(place)], cell.x, cell.y)
}

// What the pages hold for a cell, in a form that proofs can use.
pub spec fn Grid.stored_color(self, cell: Point) -> u8 {
  opaque
  place = Point { x: cell.x >> @layout.x_shift, y: cell.y >> @layout.y_shift }
  tiles = @pages.stored(@stored_part(0, above(place, 1))) else return 0
  @layout.color(tiles[index_in_parent(place)], cell.x, cell.y)
}

// The part on this level that holds the page at `place`.
spec fn Grid.stored_part(self, level: Level, place: Point) -> Id {
  decreases max(@height - level, 0)

  if level >= @height { return @roots.get(quadrant_of(place)) else nothing }

  parent = @nodes.stored(@stored_part(level + 1, place)) else return nothing
  parent[index_in_parent(above(place, level))]
}

// The place has to be within the extent.
pub fn Grid.find_page(self, place: Point) -> Id {
  claim result == @stored_part(0, place)

  var id = @roots[quadrant_of(place)], level: Level = @height
  while level > 0 {
    level -= 1
    id = @nodes.block(id)[index_in_parent(above(place, level))]
  }

  id
}

// These two leave out the parts that haven't been made.
pub inline fn Grid.each_root(self, visit: fn(Part)) {
  for quadrant, id in @roots {
    if id != nothing {
      visit(Part { level: @height, place: root_place(quadrant), id })
    }
  }
}

pub inline fn Grid.each_part(self, node: Part, visit: fn(Part)) {
  for index, id in @nodes.block(node.id) {
    if id != nothing {
      visit(Part { level: node.level - 1, place: below(node.place, index), id })
    }
  }
}

pub inline fn Grid.cells_of(self, part: Part) -> Bounds {
  page.cells_of(@layout, part.place, page.side << (part.level * page.shift))
}

// Where a part's id is kept. It stays good until that node is next shared.
pub type Socket { node: Id, index: Int }

// Shares a square of four parts, from the south-west one at `place`.
pub inline fn Grid.share_square(edit self, level: Int, place: Point) -> [Socket; 4] {
  [
    @share_part(level, place),
    @share_part(level, place.plus(Point { x: 1, y: 0 })),
    @share_part(level, place.plus(Point { x: 0, y: 1 })),
    @share_part(level, place.plus(Point { x: 1, y: 1 })),
  ]
}

inline fn Grid.share_part(edit self, level: Int, place: Point) -> Socket {
  socket = Socket { node: @own_node(level + 1, above(place, 1)), index: index_in_parent(place) }
  if is_owned(@part(socket)) { @share_at(level, socket) }
  socket
}

fn Grid.share_at(edit self, level: Int, socket: Socket) {
  id = @share(level, @part(socket))
  @nodes.block(socket.node)[socket.index] = id
  @recent[..level + 1].fill(no_recents)
}

inline fn Grid.part(self, socket: Socket) -> Id { @nodes.block(socket.node)[socket.index] }

pub inline fn Grid.parts(self, sockets: [Socket; 4]) -> [Id; 4] {
  [@part(sockets[0]), @part(sockets[1]), @part(sockets[2]), @part(sockets[3])]
}

// Puts shared parts in place of others. The caller has to count any pages that this adds.
pub inline fn Grid.replace_parts(edit self, sockets: [Socket; 4], ids: [Id; 4]) {
  for quarter in 0..4 {
    @nodes.block(sockets[quarter].node)[sockets[quarter].index] = ids[quarter]
  }
}

// Saves memory, if the grid has grown enough for that to be worth the time.
pub inline fn Grid.tidy(edit self) {
  if @block_count() >= @blocks_at_next_sweep { @share_and_sweep() }
}

inline fn Grid.block_count(self) -> Int { @pages.size() + @nodes.size() }

pub fn Grid.share_and_sweep(edit self) {
  // In disorder, pages that are shared only have to be copied again, so this waits for new ones.
  if @made.size() >= @pages_at_next_sharing {
    for quadrant in 0..4 { @roots[quadrant] = @share(@height, @roots[quadrant]) }
    @recent = [no_recents; recent_levels]
    @pages_at_next_sharing = @made.size() + min_slack / 2
  }

  var pages = @pages.marks(), nodes = @nodes.marks()
  for root in @roots { @mark(@height, root, edit pages, edit nodes) }
  @pages.sweep(pages)
  @nodes.sweep(nodes)
  @sweeps += 1

  // Garbage may only take the room of pages that are shared, or that haven't been made.
  room = @max_pages - @pages.size()
  @blocks_at_next_sweep = @block_count() + max(min_slack, min(@block_count() / 12, room))
}

fn Grid.mark(self, level: Int, node: Id, edit pages: Marks, edit nodes: Marks) {
  if nodes.has(node) { return }
  nodes.add(node)
  if level == 1 {
    for id in @nodes.block(node) { pages.add(id) }
  } else {
    for id in @nodes.block(node) { @mark(level - 1, id, edit pages, edit nodes) }
  }
}

// Shares a part and all that's below it, and returns its new id.
simd fn Grid.share(edit self, level: Int, id: Id) -> Id {
  if not is_owned(id) { return id }
  if level == 0 { return @pages.share(id, page_hash(@pages.block(id))) }

  for index in 0..page.area {
    part = @nodes.block(id)[index]
    if not is_owned(part) { continue }
    shared_part = @share(level - 1, part)
    @nodes.block(id)[index] = shared_part
  }

  // The same ids mean other things on another level, so the level is kept whole in the hash.
  @nodes.share(id, (node_hash(@nodes.block(id)) & ~u32(31)) | u32(level))
}

// Any odd numbers with well-mixed bits would do.
const factors = mixed_factors()

fn mixed_factors() -> [u64; page.area] {
  var all = [u64(0); page.area], factor: u64 = 1
  for edit one in all {
    factor = (factor ^ (factor >> 29)) *% 0x9e37_79b9_7f4a_7c15
    one = factor | 1
  }

  all
}

inline fn page_hash(tiles: Page) -> u32 {
  var sum: u64 = 0
  for index in 0..page.area {
    mixed = tiles[index] ^ factors[index]
    sum +%= (mixed >> 32) * (mixed & 0xffff_ffff)
  }

  u32((sum *% factors[0]) >> 32)
}

inline fn node_hash(parts: Node) -> u32 {
  var sum: u64 = 0
  for index in 0..page.area { sum +%= u64(parts[index]) * (factors[index] & 0xffff_ffff) }
  u32((sum *% factors[0]) >> 32)
}

simd fn Grid.fetch_page(edit self, place: Point) -> Id {
  parent = @own_node(1, above(place, 1))
  id = @nodes.block(parent)[index_in_parent(place)]
  if is_owned(id) { return id }
  if id == nothing {
    if @pages_left() == 0 { fail OutOfMemory {} }
    @count_page(place)
  }

  owned = @pages.own(id)
  @nodes.block(parent)[index_in_parent(place)] = owned
  owned
}

pub inline fn Grid.pages_left(self) -> Int { @max_pages - @made.size() }

// Notes that there's a page at a place that had none.
pub fn Grid.count_page(edit self, place: Point) {
  require @pages_left() > 0

  cells = page.cells_of(@layout, place, page.side)
  @extent = @extent.including(cells.low).including(cells.high)
  @made.push(place)
}

inline fn Grid.own_node(edit self, level: Int, place: Point) -> Id {
  if level >= recent_levels { return @fetch_node(level, place) }
  at = index_in_recent(place)
  if @recent[level][at].place != place {
    @recent[level][at] = Recent { place, id: @fetch_node(level, place) }
  }

  @recent[level][at].id
}

simd fn Grid.fetch_node(edit self, level: Int, place: Point) -> Id {
  while level > @height or not root_places.has(above(place, @height - level)) { @add_level() }
  if level == @height {
    quadrant = quadrant_of(place)
    if not is_owned(@roots[quadrant]) { @roots[quadrant] = @nodes.own(@roots[quadrant]) }
    return @roots[quadrant]
  }

  parent = @own_node(level + 1, above(place, 1))
  id = @nodes.block(parent)[index_in_parent(place)]
  if is_owned(id) { return id }
  owned = @nodes.own(id)
  @nodes.block(parent)[index_in_parent(place)] = owned
  owned
}

fn Grid.add_level(edit self) {
  for quadrant in 0..4 {
    root = @nodes.own(nothing)
    @nodes.block(root)[index_in_parent(root_place(quadrant))] = @roots[quadrant]
    @roots[quadrant] = root
  }

  @height += 1
}

const root_places = Bounds { low: Point { x: -1, y: -1 }, high: ant.origin }

inline fn root_place(quadrant: Int) -> Point { Point { x: quadrant % 2 - 1, y: quadrant / 2 - 1 } }
inline fn quadrant_of(place: Point) -> Int { 2 * Int(place.y >= 0) + Int(place.x >= 0) }

// Returns the place of the part that holds this one, so many levels up.
inline fn above(place: Point, levels: Level) -> Point {
  Point { x: place.x >> (levels * page.shift), y: place.y >> (levels * page.shift) }
}

inline fn below(place: Point, index: Int) -> Point {
  Point { x: place.x * page.side + index % page.side, y: place.y * page.side + index / page.side }
}

inline fn index_in_parent(place: Point) -> Int {
  (place.y & (page.side - 1)) * page.side + (place.x & (page.side - 1))
}

inline fn index_in_recent(place: Point) -> Int {
  (place.y & (recent_side - 1)) * recent_side + (place.x & (recent_side - 1))
}
