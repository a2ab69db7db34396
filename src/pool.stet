// Stores blocks, and keeps just one copy of those that are shared and alike.

// Twice a block's index, plus 1 if it's *owned*. An owned block has one holder, who may edit it. A
// shared block never changes, so two equal ids that aren't owned stand for equal contents.
pub type Id = u32

// This shared block is all zeros. Sharing never returns it, so it can stand for "not made yet".
pub const nothing: Id = 0

pub inline fn is_owned(id: Id) -> Bool { id % 2 == 1 }

// The shared blocks are in a hash table, whose chains of indexes end at 0.
type Link { hash: u32 = 0, next: u32 = 0 }

type Role = free | owned | shared

pub type Pool<T> {
  blocks: List<Box<T>>,
  links: List<Link>,
  chains: List<u32>,
  free: List<u32>,
  roles: ProofOnly<List<Role>>,
}
  claim @roles.size == @blocks.size and @links.size == @blocks.size and @roles.get(0) == Role.shared
  // No block is handed out while it's in use, or twice.
  claim every index in @free { @roles.get(index) == Role.free }
  claim every j in 0..@free.size {
    every i in 0..j { @free[i] != @free[j] }
  }
  // Only shared blocks can be found by their hash.
  claim every index in @chains { @roles.get(index) == Role.shared }
  claim @links.get(0)?.next == 0
  claim every index, link in @links {
    if @roles.get(index) == Role.shared { @roles.get(link.next) == Role.shared }
  }

// Whether the id stands for a block, which it does until that's shared or swept.
pub spec fn Pool.holds(self, id: Id) -> Bool {
  @roles.get(id / 2) == if is_owned(id) { Role.owned } else { Role.shared }
}

pub spec fn Pool.held<T: Copy>(self, id: Id) -> T? {
  if @holds(id) and id / 2 < @blocks.size { @blocks[id / 2].value } else { none }
}

// The hash that a block was shared with.
pub spec fn Pool.hash(self, id: Id) -> u32 { @links.get(id / 2)?.hash else 0 }

// Whether the id still stands for all that it did in the earlier pool, if anything.
pub spec fn Pool.keeps<T: Copy>(self, earlier: Pool<T>, id: Id) -> Bool {
  if earlier.holds(id) {
    @holds(id)
      and identical(@held(id), earlier.held(id))
      and (is_owned(id) or @hash(id) == earlier.hash(id))
  }
}

pub fn Pool.new<T: Copy>(take zeros: T) -> Pool<T> {
  claim identical(result.held(nothing), some(zeros))

  Pool {
    blocks: [Box.of(zeros)],
    links: [Link {}],
    chains: [0],
    free: [],
    roles: proof_only([:shared]),
  }
}

// Returns how many blocks are taken, including those that nobody holds until they're swept.
pub inline fn Pool.size(self) -> Int { @blocks.size - @free.size }

// Returns how many blocks are in memory. One that's freed stays there, to be used again.
pub inline fn Pool.capacity(self) -> Int { @blocks.size }

pub inline fn Pool.block(self, id: Id) -> edit T { @blocks[id / 2].value }

// Returns an owned copy of a block.
pub inline fn Pool.own<T: Copy>(edit self, id: Id) -> Id {
  claim is_owned(result) and not (old self).holds(result) and @holds(result)
  claim if (old self).holds(id) { identical(@held(result), (old self).held(id)) }
  claim every other: Id { @keeps(old self, other) }

  if @free.pop() is some(index) {
    @roles = proof_only(@roles.with_item_at(index, :owned))
    @blocks.edit_two(index, id / 2, (edit to, edit from) => { to.value = from.value })
    return 2 * index + 1
  }

  @blocks.push(@blocks[id / 2])
  @links.push(Link {})
  @roles = proof_only(@roles + [Role.owned])
  u32(2 * @blocks.size - 1)
}

// Gives up an owned block, for a shared one with the same contents and hash.
pub inline fn Pool.share<T: Equal + Copy>(edit self, owned: Id, hash: u32) -> Id {
  proved require is_owned(owned) and @holds(owned)
  claim not is_owned(result) and result != nothing and @holds(result)
  claim @held(result) == (old self).held(owned) and @hash(result) == hash
  claim every other: Id { other == owned or @keeps(old self, other) }

  var index = @chains[@chain_of(hash)]
  while index != 0 {
    if @links[index].hash == hash and @blocks[index].value == @blocks[owned / 2].value {
      @free.push(owned / 2)
      @roles = proof_only(@roles.with_item_at(owned / 2, :free))
      return 2 * index
    }

    index = @links[index].next
  }

  if @blocks.size > @chains.size { @add_chains() }
  @link(owned / 2, hash)
  owned - 1
}

// The id by which each block is still held, or `nothing`.
pub type Marks { ids: List<Id> }

pub fn Pool.marks(self) -> Marks {
  claim every id: Id { result.is_set(id) == (id == nothing) }

  Marks { ids: List.filled(@blocks.size, nothing) }
}

pub spec fn Marks.is_set(self, id: Id) -> Bool { @ids.get(id / 2) == id }

pub inline fn Marks.has(self, id: Id) -> Bool { @ids[id / 2] == id }
pub inline fn Marks.add(edit self, id: Id) { @ids[id / 2] = id }

// Frees the blocks that aren't marked. Their ids will come to stand for other contents.
pub fn Pool.sweep<T: Copy>(edit self, marks: Marks) {
  require marks.ids.size == @blocks.size
  claim every id: Id {
    if id == nothing or marks.is_set(id) { @keeps(old self, id) }
  }

  @chains.fill(0)
  @free.clear()
  @roles = proof_only(
    range_list(0, @blocks.size).map(index => if index == 0 { Role.shared } else { Role.owned })
  )
  for index in 1..u32(marks.ids.size) {
    invariant identical(@blocks, old @blocks) and every id: Id { @hash(id) == (old self).hash(id) }
    invariant every at, role in @roles {
      if at == 0 {
        role == Role.shared
      } else if at >= index {
        role == Role.owned
      } else {
        role == role_of(marks.ids[at])
      }
    }

    id = marks.ids[index]
    if id == nothing {
      @free.push(index)
      @roles = proof_only(@roles.with_item_at(index, :free))
    } else if not is_owned(id) {
      @link(index, @links[index].hash)
    }
  }
}

spec fn role_of(mark: Id) -> Role {
  if mark == nothing { :free } else if is_owned(mark) { :owned } else { :shared }
}

fn Pool.add_chains(edit self) {
  claim @roles == old @roles and every id: Id { @hash(id) == (old self).hash(id) }

  for first in replace(edit @chains, List.filled(2 * @blocks.size, u32(0))) {
    invariant @roles == old @roles and every id: Id { @hash(id) == (old self).hash(id) }

    var index = first
    while index != 0 {
      invariant @roles.get(index) == Role.shared

      link = @links[index]
      @link(index, link.hash)
      index = link.next
    }
  }
}

inline fn Pool.link(edit self, index: u32, hash: u32) {
  proved require 0 < index < @roles.size and @roles[index] != Role.free
  claim @roles == (old @roles).with_item_at(index, :shared)
  claim every id: Id {
    @hash(id) == if id / 2 == index { hash } else { (old self).hash(id) }
  }

  chain = @chain_of(hash)
  @roles = proof_only(@roles.with_item_at(index, :shared))
  @links[index] = Link { hash, next: replace(edit @chains[chain], index) }
}

inline fn Pool.chain_of(self, hash: u32) -> Int {
  Int((u64(hash) << 32).mul_high(u64(@chains.size)))
}
