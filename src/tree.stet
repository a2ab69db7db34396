// The grid's trees as the proofs see them: which id is at each address, and what tiles that makes.
// None of this is built.
part proofs/tree

import ./history { Cell }
import ./page { Page }
import ./pool { Id, Pool, is_owned, nothing }
import ./tile { Tile, blank }

pub type Node = [Id; page.area]

pub spec data Tree { pages: Pool<Page>, nodes: Pool<Node>, height: Int, roots: [Id; 4] }

// A part's level, and its column and row among the parts of that level.
pub spec data Address { level: Int, place: Cell }

pub spec fn up(place: Cell) -> Cell { Cell { x: place.x >> 3, y: place.y >> 3 } }

pub spec fn index_of(place: Cell) -> Int {
  claim 0 <= result < 64

  (place.y - 8 * up(place).y) * 8 + (place.x - 8 * up(place).x)
}

pub spec fn Address.parent(self) -> Address { Address { level: @level + 1, place: up(@place) } }

pub spec fn Address.child(self, index: Int) -> Address {
  claim if 0 <= index < 64 { result.parent() == self and index_of(result.place) == index }

  Address {
    level: @level - 1,
    place: Cell { x: 8 * @place.x + index % 8, y: 8 * @place.y + index / 8 },
  }
}

pub spec fn page_address(place: Cell) -> Address { Address { level: 0, place } }

pub spec fn is_root_place(place: Cell) -> Bool { -1 <= place.x <= 0 and -1 <= place.y <= 0 }

pub spec fn quadrant_at(place: Cell) -> Int { 2 * Int(place.y >= 0) + Int(place.x >= 0) }

pub spec fn Tree.id_at(self, at: Address) -> Id {
  opaque

  decreases max(@height - at.level, 0)

  if at.level < 0 or at.level > @height { return nothing }
  if at.level < @height { return @child(@id_at(at.parent()), index_of(at.place)) }
  if is_root_place(at.place) { @roots[quadrant_at(at.place)] } else { nothing }
}

pub spec fn Tree.child(self, node: Id, index: Int) -> Id { child_in(@nodes, node, index) }

pub spec fn child_in(nodes: Pool<Node>, node: Id, index: Int) -> Id {
  parts = nodes.held(node) else return nothing
  parts.get(index) else nothing
}

pub spec fn Tree.tile_on(self, id: Id, index: Int) -> Tile {
  tiles = @pages.held(id) else return blank
  tiles.get(index) else blank
}

// The tile in this column and row of tiles.
pub spec fn Tree.tile_at(self, place: Cell) -> Tile {
  @tile_on(@id_at(page_address(up(place))), index_of(place))
}

// Whether the id stands for a part of this level. A shared node has its level in its hash.
pub spec fn Tree.holds(self, level: Int, id: Id) -> Bool {
  if level == 0 { return @pages.holds(id) }
  @nodes.holds(id) and (is_owned(id) or id == nothing or @nodes.hash(id) % 32 == level)
}

// Whether no id dangles, and an owned part is at just one address, in a node that's owned too.
pub spec fn Tree.is_sound(self) -> Bool {
  opaque
  1 <= @height <= 20
    and @pages.held(nothing) == [blank; page.area]
    and @nodes.held(nothing) == [nothing; page.area]
    and (every at: Address { @holds(at.level, @id_at(at)) })
    and (every at: Address {
      if is_owned(@id_at(at)) and at.level < @height { is_owned(@id_at(at.parent())) }
    })
    and every one: Address {
      every other: Address {
        if is_owned(@id_at(one))
            and @id_at(one) == @id_at(other)
            and (one.level == 0) == (other.level == 0) {
          one == other
        }
      }
    }
}

pub spec fn Tree.has_same_tiles(self, earlier: Tree) -> Bool {
  every place: Cell { @tile_at(place) == earlier.tile_at(place) }
}

// Whether each shared id still stands for what it did. Only a sweep makes this false.
pub spec fn Tree.keeps_shared(self, earlier: Tree) -> Bool {
  every id: Id {
    is_owned(id) or @pages.keeps(earlier.pages, id) and @nodes.keeps(earlier.nodes, id)
  }
}

// Whether each part that was owned still has its id.
pub spec fn Tree.keeps_owned(self, earlier: Tree) -> Bool {
  @height >= earlier.height and every at: Address {
    if is_owned(earlier.id_at(at)) { @id_at(at) == earlier.id_at(at) }
  }
}

// Whether the id is of a shared page, or of a shared node of shared pages.
pub spec fn Tree.is_settled(self, level: Int, id: Id) -> Bool {
  0 <= level <= 1
    and not is_owned(id)
    and @holds(level, id)
    and (level == 0 or every index in 0..64 {
      not is_owned(@child(id, index)) and @pages.holds(@child(id, index))
    })
}
