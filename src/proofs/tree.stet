// What each kind of edit does to a tree.
part of tree

// What `is_sound` says of one address.
pub proof fn look_at(tree: Tree, at: Address) {
  require tree.is_sound()

  spec id = tree.id_at(at)
  claim 1 <= tree.height <= 20 and tree.holds(at.level, id)
  claim tree.pages.held(nothing) == [blank; page.area]
    and tree.nodes.held(nothing) == [nothing; page.area]
  claim if id != nothing { 0 <= at.level <= tree.height }
  claim if at.level == tree.height {
    id == if is_root_place(at.place) { tree.roots[quadrant_at(at.place)] } else { nothing }
  }

  claim if 0 <= at.level < tree.height {
    id == tree.child(tree.id_at(at.parent()), index_of(at.place))
      and tree.holds(at.level + 1, tree.id_at(at.parent()))
      and (not is_owned(id) or is_owned(tree.id_at(at.parent())))
  }
}

pub proof fn look_below(tree: Tree, at: Address) {
  require tree.is_sound(), 1 <= at.level <= tree.height
  claim every index in 0..64 {
    tree.child(tree.id_at(at), index) == tree.id_at(at.child(index))
  }
}

// Whether every part that the earlier tree had at an address is still held, and no node changed.
pub spec fn Tree.has_same_nodes(self, earlier: Tree) -> Bool {
  @height == earlier.height
    and @roots == earlier.roots
    and @pages.keeps(earlier.pages, nothing)
    and @nodes.keeps(earlier.nodes, nothing)
    and every at: Address {
      id = earlier.id_at(at)
      if at.level == 0 { @pages.holds(id) } else { @nodes.keeps(earlier.nodes, id) }
    }
}

pub spec fn Tree.has_same_ids(self, earlier: Tree) -> Bool {
  @height == earlier.height and every at: Address { @id_at(at) == earlier.id_at(at) }
}

pub proof fn ids_stay(before: Tree, after: Tree) {
  require before.is_sound(), after.has_same_nodes(before)
  claim after.has_same_ids(before) and after.is_sound()

  prove after.has_same_ids(before) by {
    prove every at: Address { after.id_at(at) == before.id_at(at) } by {
      id_stays(before, after, at)
    }
  }
}

proof fn id_stays(before: Tree, after: Tree, at: Address) {
  require before.is_sound(), after.has_same_nodes(before)
  decreases max(before.height - at.level, 0)
  claim after.id_at(at) == before.id_at(at)

  if 0 <= at.level < before.height { id_stays(before, after, at.parent()) }
}

// Editing an owned page changes the tiles of that page alone.
pub proof fn page_is_edited(before: Tree, after: Tree, place: Cell) {
  spec id = before.id_at(page_address(place))

  require before.is_sound(), is_owned(id), after.pages.holds(id)
  require identical(after, Tree { ..before, pages: after.pages })
  require every other: Id { other == id or after.pages.keeps(before.pages, other) }

  claim after.is_sound() and after.has_same_ids(before) and after.keeps_shared(before)
  claim every tile: Cell {
    after.tile_at(tile)
      == if up(tile) == place { after.tile_on(id, index_of(tile)) } else { before.tile_at(tile) }
  }
}

// Whether the only change is that the address has this id, and its old part may be gone if that
// was owned.
pub spec fn Tree.is_relinked(self, earlier: Tree, at: Address, id: Id) -> Bool {
  (was, holder) = (earlier.id_at(at), earlier.id_at(at.parent()))
  is_linked = if at.level == earlier.height {
    is_root_place(at.place) and @roots == earlier.roots.with_item_at(quadrant_at(at.place), id)
  } else {
    @roots == earlier.roots and is_owned(holder) and @nodes.holds(holder) and every index in 0..64 {
      @child(holder, index)
        == if index == index_of(at.place) { id } else { earlier.child(holder, index) }
    }
  }

  is_linked
    and @height == earlier.height
    and 0 <= at.level <= @height
    and @holds(at.level, id)
    and every other: Id {
      is_gone = other == was and is_owned(was)
      (is_gone and at.level == 0 or @pages.keeps(earlier.pages, other))
        and (is_gone and at.level > 0
          or other == holder and is_owned(holder)
          or @nodes.keeps(earlier.nodes, other))
    }
}

// Whether the id has what the address had, and is either a new owned copy, or shared all through.
pub spec fn Tree.has_copy(self, earlier: Tree, at: Address, id: Id) -> Bool {
  was = earlier.id_at(at)
  if at.level == 0 {
    @pages.held(id) == earlier.pages.held(was) and not (is_owned(id) and earlier.pages.holds(id))
  } else {
    @nodes.held(id) == earlier.nodes.held(was)
      and if is_owned(id) { not earlier.nodes.holds(id) } else { earlier.has_no_owned_parts(was) }
  }
}

pub spec fn Tree.has_no_owned_parts(self, node: Id) -> Bool {
  every index in 0..64 { not is_owned(@child(node, index)) }
}

pub spec fn Tree.has_one_new_id(self, earlier: Tree, at: Address, id: Id) -> Bool {
  @height == earlier.height and every other: Address {
    @id_at(other) == if other == at { id } else { earlier.id_at(other) }
  }
}

// Owning a part, or sharing it, changes no tile.
pub proof fn copy_is_linked(before: Tree, after: Tree, at: Address, id: Id) {
  require before.is_sound(), after.is_relinked(before, at, id), after.has_copy(before, at, id)
  claim after.is_sound() and after.has_one_new_id(before, at, id)
  claim after.has_same_tiles(before) and after.keeps_shared(before)

  look_at(before, at)
  prove every other: Address {
    after.id_at(other) == if other == at { id } else { before.id_at(other) }
  } by {
    id_after_relinking(before, after, at, id, other)
    look_at(before, other)
  }

  prove every other: Address { after.holds(other.level, after.id_at(other)) }

  prove every other: Address {
    if is_owned(after.id_at(other)) and other.level < after.height {
      is_owned(after.id_at(other.parent()))
    }
  }

  prove every place: Cell { after.tile_at(place) == before.tile_at(place) } by {
    if page_address(up(place)) != at {
      other_part_stays(before, after, at, id, page_address(up(place)))
    }
  }
}

// The id that another address has, once this one has a part that's a copy, or is low in the tree.
pub spec fn Tree.relinked_id(self, earlier: Tree, at: Address, id: Id, other: Address) -> Id {
  if other == at { return id }
  if other.level >= 0 and other.parent() == at { return @child(id, index_of(other.place)) }
  earlier.id_at(other)
}

proof fn id_after_relinking(before: Tree, after: Tree, at: Address, id: Id, other: Address) {
  require before.is_sound(), after.is_relinked(before, at, id)
  require at.level <= 1 or after.has_copy(before, at, id)
  decreases max(before.height - other.level, 0)
  claim after.id_at(other) == after.relinked_id(before, at, id, other)

  if 0 <= other.level < before.height {
    parent = other.parent()
    id_after_relinking(before, after, at, id, parent)
  }
}

proof fn other_part_stays(before: Tree, after: Tree, at: Address, id: Id, other: Address) {
  require before.is_sound(), after.is_relinked(before, at, id), other != at

  spec its_id = before.id_at(other)
  claim after.holds(other.level, its_id)
  claim if other.level == 0 {
    after.pages.held(its_id) == before.pages.held(its_id)
  } else {
    other == at.parent() or after.nodes.held(its_id) == before.nodes.held(its_id)
  }
}

// Putting one settled part in place of another changes the ids below it too.
pub proof fn settled_part_is_linked(before: Tree, after: Tree, at: Address, id: Id) {
  require before.is_sound(), after.is_relinked(before, at, id), at.level < before.height
  require before.is_settled(at.level, id), not is_owned(before.id_at(at))
  claim after.is_sound() and after.keeps_shared(before)
  claim every other: Address {
    after.id_at(other) == before.relinked_id(before, at, id, other)
  }

  prove every other: Address {
    after.id_at(other) == before.relinked_id(before, at, id, other)
  } by {
    id_after_relinking(before, after, at, id, other)
  }

  prove every other: Address { after.holds(other.level, after.id_at(other)) } by {
    if other != at { other_part_stays(before, after, at, id, other) }
  }
}

// Whether each root is a new node, that has just the earlier root in it.
pub spec fn Tree.is_one_higher(self, earlier: Tree) -> Bool {
  @height == earlier.height + 1
    and @height <= 20
    and (every id: Id {
      @pages.keeps(earlier.pages, id) and @nodes.keeps(earlier.nodes, id)
    })
    and are_new_roots(@nodes, @roots, earlier)
}

pub spec fn are_new_roots(nodes: Pool<Node>, roots: [Id], earlier: Tree) -> Bool {
  roots.size <= 4 and every quadrant, root in roots {
    place = Cell { x: quadrant % 2 - 1, y: quadrant / 2 - 1 }
    is_owned(root)
      and not earlier.nodes.holds(root)
      and (every other in 0..quadrant { roots[other] != root })
      and nodes.held(root)
        == [nothing; page.area].with_item_at(index_of(place), earlier.roots[quadrant])
  }
}

pub proof fn level_is_added(before: Tree, after: Tree) {
  require before.is_sound(), after.is_one_higher(before)
  claim after.is_sound() and after.keeps_shared(before) and after.has_same_tiles(before)
  claim every at: Address {
    at.level == after.height or after.id_at(at) == before.id_at(at)
  }

  prove every at: Address {
    at.level == after.height or after.id_at(at) == before.id_at(at)
  } by {
    if at.level != after.height { id_after_adding(before, after, at) }
  }

  prove every at: Address {
    if at.level == after.height {
      after.id_at(at)
        == if is_root_place(at.place) { after.roots[quadrant_at(at.place)] } else { nothing }
    }
  }

  prove every at: Address { after.holds(at.level, after.id_at(at)) } by { look_at(before, at) }
  prove every at: Address {
    if is_owned(after.id_at(at)) and at.level < after.height { is_owned(after.id_at(at.parent())) }
  } by {
    look_at(before, at)
  }
}

proof fn id_after_adding(before: Tree, after: Tree, at: Address) {
  require before.is_sound(), after.is_one_higher(before), at.level != after.height
  decreases max(before.height - at.level, 0)
  claim after.id_at(at) == before.id_at(at)

  if 0 <= at.level < before.height { id_after_adding(before, after, at.parent()) }
}

// The marks of a sweep that's being got ready.
pub spec data Marked { pages: pool.Marks, nodes: pool.Marks }

pub spec fn Marked.has(self, level: Int, id: Id) -> Bool {
  if level == 0 { @pages.is_set(id) } else { @nodes.is_set(id) }
}

// Whether each marked node, up to this level, has all of its parts marked.
pub spec fn Marked.is_closed(self, tree: Tree, level: Int) -> Bool {
  @has(0, nothing) and @has(1, nothing) and every at: Address {
    if 0 <= at.level < level and @has(1, tree.id_at(at.parent())) { @has(at.level, tree.id_at(at)) }
  }
}

pub spec fn Marked.has_all_of(self, earlier: Marked, tree: Tree) -> Bool {
  every id: Id {
    (if tree.pages.holds(id) and earlier.has(0, id) { @has(0, id) })
      and (if tree.nodes.holds(id) and earlier.has(1, id) { @has(1, id) })
  }
}

// Whether no node above this level has been marked or unmarked.
pub spec fn Marked.is_same_above(self, earlier: Marked, tree: Tree, level: Int) -> Bool {
  every at: Address {
    if at.level > level { @has(1, tree.id_at(at)) == earlier.has(1, tree.id_at(at)) }
  }
}

pub proof fn node_has_one_level(tree: Tree, at: Address) {
  require tree.is_sound(), at.level >= 1, tree.id_at(at) != nothing
  claim every other: Address {
    if other.level >= 1 and tree.id_at(other) / 2 == tree.id_at(at) / 2 {
      other.level == at.level and tree.id_at(other) == tree.id_at(at)
    }
  }
}

// A sweep that keeps the roots, and all that's below them, changes no tile.
pub proof fn garbage_is_swept(before: Tree, after: Tree, marked: Marked) {
  require before.is_sound(), marked.is_closed(before, before.height)
  require every root in before.roots { marked.has(1, root) }
  require after.height == before.height, after.roots == before.roots
  require every id: Id {
    if marked.has(0, id) { after.pages.keeps(before.pages, id) }
  }

  require every id: Id {
    if marked.has(1, id) { after.nodes.keeps(before.nodes, id) }
  }

  claim after.is_sound() and after.has_same_ids(before) and after.has_same_tiles(before)

  prove every at: Address { marked.has(at.level, before.id_at(at)) } by {
    part_is_marked(before, marked, at)
  }

  ids_stay(before, after)
}

proof fn part_is_marked(tree: Tree, marked: Marked, at: Address) {
  require tree.is_sound(), marked.is_closed(tree, tree.height)
  require every root in tree.roots { marked.has(1, root) }
  decreases max(tree.height - at.level, 0)
  claim marked.has(at.level, tree.id_at(at))

  if 0 <= at.level < tree.height { part_is_marked(tree, marked, at.parent()) }
}
