// Stores blocks, and keeps just one copy of those that are shared and alike.

// Twice a block's index, plus 1 if it's *owned*. An owned block has one holder, who may edit it. A
// shared block never changes, so two equal ids that aren't owned stand for equal contents.
pub type Id = u32

// This shared block is all zeros. Sharing never returns it, so it can stand for "not made yet".
pub const nothing: Id = 0

pub inline fn is_owned(id: Id) -> Bool { id % 2 == 1 }

// The shared blocks are in a hash table, whose chains of indexes end at 0.
type Link { hash: u32 = 0, next: u32 = 0 }

pub type Pool<T> { blocks: List<Box<T>>, links: List<Link>, chains: List<u32>, free: List<u32> }

pub fn Pool.new<T>(take zeros: T) -> Pool<T> {
  Pool { blocks: [Box.of(zeros)], links: [Link {}], chains: [0], free: [] }
}

// Returns how many blocks are taken, including those that nobody holds until they're swept.
pub inline fn Pool.size(self) -> Int { @blocks.size - @free.size }

pub inline fn Pool.block(self, id: Id) -> edit T { @blocks[id / 2].value }

// The same, in a form that proofs can use.
pub spec fn Pool.stored<T: Copy>(self, id: Id) -> T? {
  if id / 2 < @blocks.size { @blocks[id / 2].value } else { none }
}

// Returns an owned copy of a block.
pub inline fn Pool.own<T: Copy>(edit self, id: Id) -> Id {
  if @free.pop() is some(index) {
    @blocks.edit_two(index, id / 2, (edit to, edit from) => { to.value = from.value })
    return 2 * index + 1
  }

  @blocks.push(@blocks[id / 2])
  @links.push(Link {})
  u32(2 * @blocks.size - 1)
}

// Gives up an owned block, for a shared one with the same contents and hash.
pub inline fn Pool.share<T: Equal>(edit self, owned: Id, hash: u32) -> Id {
  var index = @chains[@chain_of(hash)]
  while index != 0 {
    if @links[index].hash == hash and @blocks[index].value == @blocks[owned / 2].value {
      @free.push(owned / 2)
      return 2 * index
    }

    index = @links[index].next
  }

  if @blocks.size > @chains.size { @add_chains() }
  @link(owned / 2, hash)
  owned - 1
}

// The id by which each block is still held, or `nothing`.
pub type Marks { ids: List<Id> }

pub fn Pool.marks(self) -> Marks { Marks { ids: List.filled(@blocks.size, nothing) } }

pub inline fn Marks.has(self, id: Id) -> Bool { @ids[id / 2] == id }
pub inline fn Marks.add(edit self, id: Id) { @ids[id / 2] = id }

// Frees the blocks that aren't marked. Their ids will come to stand for other contents.
pub fn Pool.sweep(edit self, marks: Marks) {
  @chains.fill(0)
  @free.clear()
  for index in 1..u32(marks.ids.size) {
    id = marks.ids[index]
    if id == nothing {
      @free.push(index)
    } else if not is_owned(id) {
      @link(index, @links[index].hash)
    }
  }
}

fn Pool.add_chains(edit self) {
  for first in replace(edit @chains, List.filled(2 * @blocks.size, u32(0))) {
    var index = first
    while index != 0 {
      link = @links[index]
      @link(index, link.hash)
      index = link.next
    }
  }
}

inline fn Pool.link(edit self, index: u32, hash: u32) {
  chain = @chain_of(hash)
  @links[index] = Link { hash, next: replace(edit @chains[chain], index) }
}

inline fn Pool.chain_of(self, hash: u32) -> Int {
  Int((u64(hash) << 32).mul_high(u64(@chains.size)))
}
