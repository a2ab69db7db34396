// The endless grid. Tiles are kept in square pages, which are made as the ant comes near them.
//
// The pages are the leaves of four trees, one for each quadrant. A page is at level 0, and a node
// at any other level is a square of 8 by 8 parts from the level below. Orderly ground has few kinds
// of page or node, so now and then they're all shared, and one is copied again when it's to be
// edited.
part proofs/grid

import ./ant { Bounds, Point }
import ./chronicle { Chronicle }
import ./history { Cell, cell_of, color_at, is_within, moved }
import ./page { Page }
import ./patch
import ./pool { Id, Marks, Pool, is_owned, nothing }
import ./tree {
  Address, Marked, Node, Tree, child_in, index_of, look_at, look_below, page_address, up,
}
import ./rule { Rule }
import ./tile { Layout, Tile, blank }

// What's held for each block that's stored: its contents, and its share of the pool's lists. A node
// also gets a tally, when the paint is counted or drawn.
const list_bytes = 56
const tally_bytes = 112
const page_bytes = 8 * page.area + list_bytes
const node_bytes = 4 * page.area + list_bytes + tally_bytes

// A grid always fits if it has this much for each page, nodes and all, even if no two are alike.
// Pages that are waiting to be swept then have their room from the walker's part of the budget.
const unshared_page_bytes = 8 * page.area + 128

// On the lowest levels, the owned parts that were used last are found by position in a square of
// this side, without going down the tree.
const recent_side = 4
const recent_levels = 3

// The grid is tidied once it has grown by at least this many blocks.
const min_slack = 512

pub data OutOfMemory {}

// Where a tile is kept. It stays good until its page is next shared.
pub type Slot { page: Id, index: Int, pub readonly place: ProofOnly<Cell> }

// A page or a node. Its place is its column and row among the parts of its level.
pub data Part { level: Int, place: Point, id: Id }

// A root on the highest level covers every cell of its quadrant.
type Level = Int where 0 <= it <= 20

type Recent { place: Point, id: Id }

// No part is this far out, since its cells' coordinates wouldn't fit in an Int.
pub const unused_column = Int.min_value()

const no_recents =
  [Recent { place: Point { x: unused_column, y: 0 }, id: nothing }; recent_side * recent_side]

pub type Grid {
  pub readonly layout: Layout,
  // Every cell outside these bounds is blank. They're not tight.
  pub readonly extent: Bounds = Bounds.of(ant.origin),
  // The places of the pages, in the order that they were made.
  pub readonly made: Chronicle,
  // Each sweep frees ids, which then come to stand for other parts.
  pub readonly sweeps: Int = 0,
  pages: Pool<Page>,
  nodes: Pool<Node>,
  // The roots are at this level, in columns and rows -1 and 0. Only an owned node has owned parts.
  height: Level = 1,
  roots: [Id; 4] = [nothing; 4],
  recent: [[Recent; recent_side * recent_side]; recent_levels] = [no_recents; recent_levels],
  max_bytes: Int,
  blocks_at_next_sweep: Int = min_slack,
  pages_at_next_sharing: Int = 0,
  blocks_when_shared: Int = 0,
}
  claim is_in_order(
    Tree { pages: @pages, nodes: @nodes, height: @height, roots: @roots },
    @recent,
    @layout,
    @extent,
  )

pub spec fn Grid.tree(self) -> Tree {
  Tree { pages: @pages, nodes: @nodes, height: @height, roots: @roots }
}

pub spec fn Grid.color_of(self, cell: Cell) -> u8 {
  @layout.color_of(@tree().tile_at(@layout.tile_of(cell)), cell)
}

// Whether every cell has the color that this many single steps would leave there.
pub spec fn Grid.shows(self, rule: Rule, time: Int) -> Bool {
  every cell: Cell { @color_of(cell) == color_at(rule, time, cell) }
}

// Whether there has been no sweep since the earlier grid, and so shared ids mean what they did.
pub spec fn Grid.is_in_era_of(self, earlier: Grid) -> Bool {
  @layout == earlier.layout and @sweeps == earlier.sweeps and @tree().keeps_shared(earlier.tree())
}

// Whether nothing has changed, except that more parts may be owned.
pub spec fn Grid.only_owns_more_than(self, earlier: Grid) -> Bool {
  @is_in_era_of(earlier)
    and @tree().has_same_tiles(earlier.tree())
    and @tree().keeps_owned(earlier.tree())
}

// Whether the part at this address is owned, and has this id.
pub spec fn Grid.owns(self, at: Address, id: Id) -> Bool {
  is_owned(id) and @tree().id_at(at) == id
}

pub spec fn Grid.has_slot(self, slot: Slot) -> Bool {
  @owns(page_address(up(slot.place)), slot.page) and slot.index == index_of(slot.place)
}

pub fn Grid.new(layout: Layout, max_bytes: Int) -> Grid {
  claim result.layout == layout and result.sweeps == 0
  claim every place: Cell { result.tree().tile_at(place) == blank }

  (pages, nodes) = (Pool.new([blank; page.area]), Pool.new([nothing; page.area]))
  Grid { layout, made: Chronicle.new(), pages, nodes, max_bytes }
}

// Fails if more is held for the grid than it may have. This is asked between moves, and nothing
// else fails for lack of room, so the limit can stop an ant but can't change how it moves.
pub inline fn Grid.check_room(self) {
  if @made.size() * unshared_page_bytes > @max_bytes and @bytes_left() < 0 { fail OutOfMemory {} }
}

pub fn Grid.bytes_left(self) -> Int { @bytes_left_with(@pages.capacity(), @nodes.capacity()) }

inline fn Grid.bytes_left_with(self, pages: Int, nodes: Int) -> Int {
  @max_bytes - pages * page_bytes - nodes * node_bytes - @made.bytes()
}

pub fn Grid.node_count(self) -> Int { @nodes.size() }

// Finds the tile in this column and row of tiles, and makes its page if that's new.
pub inline fn Grid.slot(edit self, column: Int, row: Int) -> Slot {
  claim @only_owns_more_than(old self)
  claim @has_slot(result) and result.place == Cell { x: column, y: row }

  place = Point { x: column, y: row }
  Slot {
    page: @own_page(above(place, 1)),
    index: index_in_parent(place),
    place: proof_only(cell_of(place)),
  }
}

// Does the same for the four tiles of a patch, from its south-west one.
pub inline fn Grid.patch_slots(edit self, place: Point) -> [Slot; 4] {
  claim @only_owns_more_than(old self)
  claim every quarter, slot in result {
    @has_slot(slot) and slot.place == corner_of_square(cell_of(place), quarter)
  }

  first = @slot(place.x, place.y)
  if first.index % page.side < page.side - 1 and first.index < page.area - page.side - 1 {
    return [first, first.beside(1, 0), first.beside(0, 1), first.beside(1, 1)]
  }

  [first, @slot(place.x + 1, place.y), @slot(place.x, place.y + 1), @slot(place.x + 1, place.y + 1)]
}

// Returns another slot of the same page.
inline fn Slot.beside(self, x: Int, y: Int) -> Slot {
  Slot {
    page: @page,
    index: @index + y * page.side + x,
    place: proof_only(moved(@place, Cell { x, y })),
  }
}

pub spec fn corner_of_square(place: Cell, quarter: Int) -> Cell {
  moved(place, Cell { x: quarter % 2, y: quarter / 2 })
}

pub inline fn Grid.load(self, slot: Slot) -> Tile {
  proved require @has_slot(slot)
  claim result == @tree().tile_at(slot.place)

  @pages.block(slot.page)[slot.index]
}

pub inline fn Grid.store(edit self, slot: Slot, tile: Tile) {
  proved require @has_slot(slot)
  claim @is_in_era_of(old self) and @tree().has_same_ids((old self).tree())
  claim every place: Cell {
    @tree().tile_at(place)
      == if place == slot.place { tile } else { (old self).tree().tile_at(place) }
  }

  spec before = @tree()
  @pages.block(slot.page)[slot.index] = tile
  proof tree.page_is_edited(before, Tree { ..before, pages: @pages }, up(slot.place))
}

// Gets the page at this place ready to be edited, and makes it if it's new.
pub inline fn Grid.own_page(edit self, place: Point) -> Id {
  proved require place.x != unused_column
  claim @only_owns_more_than(old self)
  claim @owns(page_address(cell_of(place)), result)

  at = index_in_recent(place)
  if @recent[0][at].place != place { @recent[0][at] = Recent { place, id: @fetch_page(place) } }
  @recent[0][at].id
}

pub inline fn Grid.page(self, id: Id) -> read Page { @pages.block(id) }

pub inline fn Grid.store_page(edit self, id: Id, place: ProofOnly<Cell>, tiles: Page) {
  require is_owned(id)
  proved require @owns(page_address(place), id)
  claim @is_in_era_of(old self)
  claim every tile: Cell {
    @tree().tile_at(tile)
      == if up(tile) == place { tiles[index_of(tile)] } else { (old self).tree().tile_at(tile) }
  }

  spec before = @tree()
  edit stored = @pages.block(id)
  stored = tiles
  proof tree.page_is_edited(before, Tree { ..before, pages: @pages }, place)
}

pub fn Grid.color(self, cell: Point) -> u8 {
  claim result == @color_of(cell_of(cell))

  if not @extent.has(cell) { return 0 }
  place = Point { x: cell.x >> @layout.x_shift, y: cell.y >> @layout.y_shift }
  prove cell_of(place) == @layout.tile_of(cell_of(cell))
  @layout.color(@page(@find_page(above(place, 1)))[index_in_parent(place)], cell.x, cell.y)
}

pub fn Grid.find_page(self, place: Point) -> Id {
  claim result == @tree().id_at(page_address(cell_of(place)))

  top = above(place, @height)
  var id = if root_places.has(top) { @roots[quadrant_of(top)] } else { nothing }
  var level: Level = @height
  while level > 0 {
    invariant level <= @height and id == @tree().id_at(address_above(place, level))

    level -= 1
    proof {
      one_level_further(place, level)
      look_at(@tree(), address_above(place, level))
    }

    id = @nodes.block(id)[index_in_parent(above(place, level))]
  }

  id
}

// These two leave out the parts that haven't been made.
pub inline fn Grid.each_root(self, visit: fn(Part)) {
  for quadrant, id in @roots {
    if id != nothing {
      visit(Part { level: @height, place: root_place(quadrant), id })
    }
  }
}

pub inline fn Grid.each_part(self, node: Part, visit: fn(Part)) {
  for index, id in @nodes.block(node.id) {
    if id != nothing {
      visit(Part { level: node.level - 1, place: below(node.place, index), id })
    }
  }
}

pub inline fn Grid.cells_of(self, part: Part) -> Bounds {
  page.cells_of(@layout, part.place, page.side << (part.level * page.shift))
}

// Where a part's id is kept. It stays good until that node is next shared.
pub type Socket { node: Id, index: Int, at: ProofOnly<Address> }

inline fn Socket.fill(self, edit nodes: Pool<Node>, id: Id) {
  proved require nodes.holds(@node)
  claim nodes.holds(@node) and every other: Id { other == @node or nodes.keeps(old nodes, other) }
  claim every index in 0..page.area {
    child_in(nodes, @node, index)
      == if index == @index { id } else { child_in(old nodes, @node, index) }
  }

  nodes.block(@node)[@index] = id
}

spec fn Grid.has_socket(self, socket: Socket) -> Bool {
  socket.at.level >= 0
    and @owns(socket.at.parent(), socket.node)
    and socket.index == index_of(socket.at.place)
}

// Whether these are the sockets of a square of shared parts.
pub spec fn Grid.has_shared_square(self, level: Int, place: Cell, sockets: [Socket; 4]) -> Bool {
  every quarter, socket in sockets {
    socket.at == Address { level, place: corner_of_square(place, quarter) }
      and @has_shared_part(socket)
  }
}

spec fn Grid.has_shared_part(self, socket: Socket) -> Bool {
  @has_socket(socket) and not is_owned(@tree().id_at(socket.at))
}

// Shares a square of four parts, from the south-west one at `place`.
pub inline fn Grid.share_square(edit self, level: Int, place: Point) -> [Socket; 4] {
  proved require 0 <= level <= 1
  claim @is_in_era_of(old self) and @tree().has_same_tiles((old self).tree())
  claim @has_shared_square(level, cell_of(place), result)

  [
    @share_part(level, place),
    @share_part(level, place.plus(Point { x: 1, y: 0 })),
    @share_part(level, place.plus(Point { x: 0, y: 1 })),
    @share_part(level, place.plus(Point { x: 1, y: 1 })),
  ]
}

inline fn Grid.share_part(edit self, level: Int, place: Point) -> Socket {
  proved require 0 <= level <= 1
  claim @is_in_era_of(old self) and @tree().has_same_tiles((old self).tree())
  claim result.at == Address { level, place: cell_of(place) } and @has_shared_part(result)
  claim every other: Address {
    holder = (old self).tree().id_at(other.parent())
    if other.level == level and is_owned(holder) {
      @owns(other.parent(), holder)
        and (is_owned((old self).tree().id_at(other)) or not is_owned(@tree().id_at(other)))
    }
  }

  socket = Socket {
    node: @own_node(level + 1, above(place, 1)),
    index: index_in_parent(place),
    at: proof_only(Address { level, place: cell_of(place) }),
  }

  if is_owned(@part(socket)) { @forget_and_share(level, socket) }
  socket
}

fn Grid.forget_and_share(edit self, level: Int, socket: Socket) {
  proved require @has_socket(socket), socket.at.level == level
  claim @has_shared(old self, socket.at)

  @recent[..level + 1].fill(no_recents)
  @share_at(level, socket)
}

inline fn Grid.part(self, socket: Socket) -> Id {
  proved require @has_socket(socket)
  claim result == @tree().id_at(socket.at)

  @nodes.block(socket.node)[socket.index]
}

pub inline fn Grid.parts(
  self,
  sockets: [Socket; 4],
  level: ProofOnly<Int>,
  place: ProofOnly<Cell>,
) -> [Id; 4] {
  proved require @has_shared_square(level, place, sockets)
  claim result == @square_at(level, place)

  [@part(sockets[0]), @part(sockets[1]), @part(sockets[2]), @part(sockets[3])]
}

pub spec fn Grid.square_at(self, level: Int, place: Cell) -> [Id] {
  range_list(0, 4)
    .map(quarter => @tree().id_at(Address { level, place: corner_of_square(place, quarter) }))
}

// Puts shared parts in place of a square of others, which has these cells. The caller has to count
// any pages that this adds.
pub inline fn Grid.replace_parts(
  edit self,
  sockets: [Socket; 4],
  ids: [Id; 4],
  cells: Bounds,
  level: ProofOnly<Int>,
  place: ProofOnly<Cell>,
) {
  spec area = area_of_square(old @layout, level, place)
  proved require @has_shared_square(level, place, sockets),
    every id in ids { @tree().is_settled(level, id) }
  proved require cell_of(cells.low) == area.low
    and moved(cell_of(cells.high), Cell { x: 1, y: 1 }) == area.end
  claim @is_in_era_of(old self) and @square_at(level, place) == ids
  claim every cell: Cell {
    area.has(cell) or @color_of(cell) == (old self).color_of(cell)
  }

  @extent = @extent.including(cells.low).including(cells.high)
  for quarter in 0..4 {
    invariant @is_in_era_of(old self) and @has_shared_square(level, place, sockets)
    invariant @extent.holds(cells)
      and every done in 0..quarter { @tree().id_at(sockets[done].at) == ids[done] }
    invariant every cell: Cell {
      area.has(cell) or @color_of(cell) == (old self).color_of(cell)
    }

    proof part_is_in_square(@layout, level, place, quarter)
    @replace_part(sockets[quarter], ids[quarter])
  }
}

inline fn Grid.replace_part(edit self, socket: Socket, id: Id) {
  spec at = socket.at
  proved require @has_shared_part(socket), @tree().is_settled(at.level, id)
  proved require every place: Cell {
    if is_page_of(at, place) { is_page_within(@layout, place, @extent) }
  }

  claim @is_in_era_of(old self) and @extent == old @extent
  claim every other: Address {
    if other.level >= at.level {
      @tree().id_at(other) == if other == at { id } else { (old self).tree().id_at(other) }
    }
  }

  claim every tile: Cell {
    is_page_of(at, up(tile)) or @tree().tile_at(tile) == (old self).tree().tile_at(tile)
  }

  spec before = @tree()
  socket.fill(edit @nodes, id)
  proof tree.settled_part_is_linked(before, Tree { ..before, nodes: @nodes }, at, id)
}

// Saves memory, if the grid has grown enough for that to be worth the time.
pub inline fn Grid.tidy(edit self) {
  claim @layout == old @layout and @tree().has_same_tiles((old self).tree())
  claim @sweeps > old @sweeps or @is_in_era_of(old self)

  if @block_count() >= @blocks_at_next_sweep { @share_and_sweep() }
}

inline fn Grid.block_count(self) -> Int { @pages.size() + @nodes.size() }

pub fn Grid.share_and_sweep(edit self) {
  claim @layout == old @layout and @tree().has_same_tiles((old self).tree())
  claim @sweeps > old @sweeps

  // In disorder, pages that are shared only have to be copied again, so this waits for new ones.
  is_sharing = @made.size() >= @pages_at_next_sharing
  if is_sharing {
    @recent = [no_recents; recent_levels]
    for quadrant in 0..4 {
      invariant @has_no_recents(@height)
        and @is_in_era_of(old self)
        and @tree().has_same_tiles((old self).tree())

      @share_root(quadrant)
    }

    @pages_at_next_sharing = @made.size() + min_slack / 2
  }

  @sweep()

  // An ant that goes back over shared ground makes no new pages, but its copies pile up.
  if is_sharing { @blocks_when_shared = @block_count() }
  if @block_count() >= @blocks_when_shared + min_slack / 2 { @pages_at_next_sharing = 0 }

  // The memory that garbage takes stays with its pool, so half of what's left is kept from it.
  room = @bytes_left_with(@pages.size(), @nodes.size()) / page_bytes / 2
  @blocks_at_next_sweep = @block_count() + max(min_slack, min(@block_count() / 12, room))
}

fn Grid.sweep(edit self) {
  claim @tree().has_same_tiles((old self).tree()) and @sweeps > old @sweeps

  spec before = @tree()
  var pages = @pages.marks(), nodes = @nodes.marks()
  for quadrant, root in @roots {
    // Whatever is marked has all of its parts marked, so marking the roots is enough.
    invariant Marked { pages, nodes }.is_closed(before, @height)
    invariant every done in 0..quadrant {
      nodes.is_set(@roots[done]) and @nodes.holds(@roots[done])
    }

    @mark(@height, root, proof_only(root_address(before, quadrant)), edit pages, edit nodes)
  }

  spec marked = Marked { pages, nodes }
  @pages.sweep(pages)
  @nodes.sweep(nodes)
  @sweeps += 1
  proof tree.garbage_is_swept(before, Tree { ..before, pages: @pages, nodes: @nodes }, marked)
}

fn Grid.mark(
  self,
  level: Int,
  node: Id,
  at: ProofOnly<Address>,
  edit pages: Marks,
  edit nodes: Marks,
) {
  spec before = Marked { pages: old pages, nodes: old nodes }
  proved require 1 <= level <= @height, at.level == level, @tree().id_at(at) == node
  proved require before.is_closed(@tree(), level)
  claim Marked { pages, nodes }.is_closed(@tree(), level) and nodes.is_set(node)
  claim Marked { pages, nodes }.has_all_of(before, @tree())
  claim Marked { pages, nodes }.is_same_above(before, @tree(), level)

  if nodes.has(node) { return }
  proof {
    look_at(@tree(), at)
    look_below(@tree(), at)
    tree.node_has_one_level(@tree(), at)
  }

  nodes.add(node)
  spec begun = Marked { pages, nodes }
  for index, id in @nodes.block(node) {
    spec marked = Marked { pages, nodes }

    invariant marked.is_closed(@tree(), level - 1) and marked.has_all_of(begun, @tree())
    invariant marked.is_same_above(begun, @tree(), level - 1)
    invariant every done in 0..index { marked.has(level - 1, @tree().child(node, done)) }

    proof look_at(@tree(), at.child(index))
    if level == 1 {
      pages.add(id)
    } else {
      @mark(level - 1, id, proof_only(at.child(index)), edit pages, edit nodes)
    }
  }

  proof node_is_closed(@tree(), at, before, begun, Marked { pages, nodes })
}

fn Grid.share_root(edit self, quadrant: Int) {
  proved require 0 <= quadrant < 4, @has_no_recents(@height)
  claim @has_shared(old self, root_address((old self).tree(), quadrant))

  spec at = root_address(@tree(), quadrant)
  proof look_at(@tree(), at)
  root = @roots[quadrant]
  if not is_owned(root) { return }
  @share_parts(@height, root, proof_only(at))

  spec before = @tree()
  proof look_at(before, at)
  @roots[quadrant] = share_node(edit @nodes, @height, root)
  proof tree.copy_is_linked(
    before,
    Tree { ..before, nodes: @nodes, roots: @roots },
    at,
    @roots[quadrant],
  )
}

// Shares a part, and all that's below it.
simd fn Grid.share_at(edit self, level: Int, socket: Socket) {
  proved require @has_socket(socket), socket.at.level == level, @has_no_recents(level)
  claim @has_shared(old self, socket.at) and @recent == old @recent

  id = @part(socket)
  if not is_owned(id) { return }
  if level > 0 { @share_parts(level, id, socket.at) }

  spec before = @tree()
  proof look_at_socket(before, socket.at)
  shared_id = if level == 0 {
    @pages.share(id, page_hash(@pages.block(id)))
  } else {
    share_node(edit @nodes, level, id)
  }

  socket.fill(edit @nodes, shared_id)
  proof tree.copy_is_linked(
    before,
    Tree { ..before, pages: @pages, nodes: @nodes },
    socket.at,
    shared_id,
  )
}

inline fn Grid.share_parts(edit self, level: Int, node: Id, at: ProofOnly<Address>) {
  proved require level >= 1, at.level == level, @owns(at, node), @has_no_recents(level)
  claim @has_shared_below(old self, level)
    and @tree().has_no_owned_parts(node)
    and @recent == old @recent

  for index in 0..page.area {
    invariant @has_shared_below(old self, level) and @recent == old @recent
    invariant every done in 0..index { not is_owned(@tree().id_at(at.child(done))) }

    socket = Socket { node, index, at: proof_only(at.child(index)) }
    if is_owned(@part(socket)) { @share_at(level - 1, socket) }
  }

  proof look_below(@tree(), at)
}

// The same ids mean other things on another level, so the level is kept whole in the hash.
inline fn share_node(edit nodes: Pool<Node>, level: Int, id: Id) -> Id {
  proved require 0 <= level < 32, is_owned(id), nodes.holds(id)
  claim not is_owned(result) and result != nothing and nodes.hash(result) % 32 == level
  claim nodes.held(result) == (old nodes).held(id) and nodes.holds(result)
  claim every other: Id { other == id or nodes.keeps(old nodes, other) }

  nodes.share(id, (node_hash(nodes.block(id)) & ~u32(31)) | u32(level))
}

// Any odd numbers with well-mixed bits would do.
const factors = mixed_factors()

fn mixed_factors() -> [u64; page.area] {
  var all = [u64(0); page.area], factor: u64 = 1
  for edit one in all {
    factor = (factor ^ (factor >> 29)) *% 0x9e37_79b9_7f4a_7c15
    one = factor | 1
  }

  all
}

inline fn page_hash(tiles: Page) -> u32 {
  var sum: u64 = 0
  for index in 0..page.area {
    mixed = tiles[index] ^ factors[index]
    sum +%= (mixed >> 32) * (mixed & 0xffff_ffff)
  }

  u32((sum *% factors[0]) >> 32)
}

inline fn node_hash(parts: Node) -> u32 {
  var sum: u64 = 0
  for index in 0..page.area { sum +%= u64(parts[index]) * (factors[index] & 0xffff_ffff) }
  u32((sum *% factors[0]) >> 32)
}

simd fn Grid.fetch_page(edit self, place: Point) -> Id {
  claim @only_owns_more_than(old self)
  claim @owns(page_address(cell_of(place)), result)

  socket = Socket {
    node: @own_node(1, above(place, 1)),
    index: index_in_parent(place),
    at: proof_only(page_address(cell_of(place))),
  }

  id = @part(socket)
  if is_owned(id) { return id }
  if id == nothing {
    @count_page(place)
    cells = page.cells_of(@layout, place, page.side)
    @extent = @extent.including(cells.low).including(cells.high)
  }

  spec before = @tree()
  proof look_at_socket(before, socket.at)
  owned = @pages.own(id)
  socket.fill(edit @nodes, owned)
  proof tree.copy_is_linked(
    before,
    Tree { ..before, pages: @pages, nodes: @nodes },
    socket.at,
    owned,
  )
  owned
}

// Notes that there's a page at a place that had none.
pub inline fn Grid.count_page(edit self, place: Point) {
  claim identical(self, Grid { ..old self, made: @made })

  @made.push(place)
}

inline fn Grid.own_node(edit self, level: Int, place: Point) -> Id {
  proved require level >= 1, place.x != unused_column
  claim @only_owns_more_than(old self) and @has_same_ids_below(old self, level)
  claim @owns(Address { level, place: cell_of(place) }, result)

  if level >= recent_levels { return @fetch_node(level, place) }
  at = index_in_recent(place)
  if @recent[level][at].place != place {
    @recent[level][at] = Recent { place, id: @fetch_node(level, place) }
  }

  @recent[level][at].id
}

simd fn Grid.fetch_node(edit self, level: Int, place: Point) -> Id {
  spec at = Address { level, place: cell_of(place) }
  proved require level >= 1
  claim @only_owns_more_than(old self) and @has_same_ids_below(old self, level)
  claim @owns(at, result)

  while level > @height or not root_places.has(above(place, @height - level)) {
    invariant @only_owns_more_than(old self) and @has_same_ids_below(old self, level)

    @add_level()
  }

  if level == @height { return @own_root(quadrant_of(place)) }

  socket = Socket {
    node: @own_node(level + 1, above(place, 1)),
    index: index_in_parent(place),
    at: proof_only(at),
  }

  id = @part(socket)
  if is_owned(id) { return id }

  spec before = @tree()
  proof look_at_socket(before, at)
  owned = @nodes.own(id)
  socket.fill(edit @nodes, owned)
  proof tree.copy_is_linked(before, Tree { ..before, nodes: @nodes }, at, owned)
  owned
}

inline fn Grid.own_root(edit self, quadrant: Int) -> Id {
  spec at = root_address((old self).tree(), quadrant)
  proved require 0 <= quadrant < 4
  claim @only_owns_more_than(old self)
    and @has_same_ids_below(old self, at.level)
    and @owns(at, result)

  spec before = @tree()
  proof look_at(before, at)
  if not is_owned(@roots[quadrant]) {
    @roots[quadrant] = @nodes.own(@roots[quadrant])
    proof tree.copy_is_linked(
      before,
      Tree { ..before, nodes: @nodes, roots: @roots },
      at,
      @roots[quadrant],
    )
  }

  @roots[quadrant]
}

fn Grid.add_level(edit self) {
  claim @only_owns_more_than(old self) and @has_same_ids_below(old self, @height)

  spec before = @tree()
  @roots = new_roots(edit @nodes, @roots, proof_only(before))
  @height += 1
  proof {
    tree.level_is_added(before, Tree { ..before, nodes: @nodes, height: @height, roots: @roots })
    prove every at: Address { at.level <= before.height or before.id_at(at) == nothing }
  }
}

inline fn new_roots(edit nodes: Pool<Node>, roots: [Id; 4], before: ProofOnly<Tree>) -> [Id; 4] {
  proved require identical(nodes, before.nodes), roots == before.roots
  proved require nodes.held(nothing) == [nothing; page.area]
  claim tree.are_new_roots(nodes, result, before) and every id: Id { nodes.keeps(before.nodes, id) }

  var higher = [nothing; 4]
  for quadrant in 0..4 {
    invariant every id: Id { nodes.keeps(before.nodes, id) }

    higher[quadrant] = nodes.own(nothing)
    nodes.block(higher[quadrant])[index_in_parent(root_place(quadrant))] = roots[quadrant]
  }

  higher
}

const root_places = Bounds { low: Point { x: -1, y: -1 }, high: ant.origin }

inline fn root_place(quadrant: Int) -> Point { Point { x: quadrant % 2 - 1, y: quadrant / 2 - 1 } }
inline fn quadrant_of(place: Point) -> Int { 2 * Int(place.y >= 0) + Int(place.x >= 0) }

// Returns the place of the part that holds this one, so many levels up.
inline fn above(place: Point, levels: Level) -> Point {
  Point { x: place.x >> (levels * page.shift), y: place.y >> (levels * page.shift) }
}

inline fn below(place: Point, index: Int) -> Point {
  Point { x: place.x * page.side + index % page.side, y: place.y * page.side + index / page.side }
}

inline fn index_in_parent(place: Point) -> Int {
  claim result == index_of(cell_of(place))

  (place.y & (page.side - 1)) * page.side + (place.x & (page.side - 1))
}

inline fn index_in_recent(place: Point) -> Int {
  (place.y & (recent_side - 1)) * recent_side + (place.x & (recent_side - 1))
}
