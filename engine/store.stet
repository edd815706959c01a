// Holds square blocks of cells, and never the same one twice, so equal blocks have equal ids. It
// also remembers the futures that were worked out for them.
//
// Adding a block may discard any other that isn't held, or part of one that is. Each id that
// `leaf`, `join` or `recall` returns is held until the caller releases it.

part memory

import ../limits { OutOfMemory }
import ./count { Count }
import ./tile { Tile, empty_tile }

pub type Id = distinct u32

// The block with no live cells, at every level.
pub const empty = Id(0)

// Stands for a future that isn't remembered. An optional would make each block larger.
const unknown = Id(0xffff_ffff)

// The four blocks that make up a block of the next level.
pub type Quadrants = [Id; 4]

pub const nw = 0
pub const ne = 1
pub const sw = 2
pub const se = 3

pub const empty_quadrants: Quadrants = [empty; 4]

type Block = vacant | leaf(Leaf) | branch(Branch)
type Leaf { tile: Tile, population: Count }

// A jump may need both of a block's futures many times, so neither is allowed to evict the other.
type Branch {
  quadrants: Quadrants,
  population: Count,
  after_whole_reach: Id = unknown,
  after_less: Id = unknown,
  // The number of generations that `after_less` is for.
  less: Int = 0,
}

// An entry of the hash table. It has the block's hash so that a search seldom reads a wrong block.
type Slot { hash: u32, id: Id }

const unused_slot = Slot { hash: 0, id: empty }

pub type Store {
  blocks: List<Block>,
  // An open-addressed table of every block but the empty one. A third of it is always unused.
  slots: List<Slot> = [],
  // No block before this one is vacant.
  next_vacant: Size = 0,
  pub readonly memory_limit: Int,
  held: List<Id> = [],
  // For each block, the tick at which a future of it was last remembered or recalled.
  last_used: List<Tick> = [],
  now: Tick = 0,
  added_this_tick: Int = 0,
}

pub fn Store.new(memory_limit: Int) -> Store {
  nothing = Branch { quadrants: empty_quadrants, population: Count.of(0) }
  var store = Store { blocks: [:branch(nothing)], memory_limit }
  if store.max_blocks() < min_blocks { fail OutOfMemory { memory_limit } }
  store.grow()
  store
}

pub fn Store.tile(self, id: Id) -> Tile {
  if id == empty { return empty_tile }
  :leaf(leaf) = @blocks[Int(id)] else panic("a block of the lowest level is a leaf")
  leaf.tile
}

pub fn Store.quadrants(self, id: Id) -> Quadrants { @branch(id).quadrants }

// Returns the quadrants of the block in the middle of these four, which are above the lowest level.
pub fn Store.middle(self, quadrants: Quadrants) -> Quadrants {
  [
    @quadrants(quadrants[nw])[se],
    @quadrants(quadrants[ne])[sw],
    @quadrants(quadrants[sw])[ne],
    @quadrants(quadrants[se])[nw],
  ]
}

fn Store.branch(self, id: Id) -> edit Branch {
  :branch(branch) = edit @blocks[Int(id)] else panic("a block above the lowest level is a branch")
  branch
}

pub fn Store.population(self, id: Id) -> Count {
  match @blocks[Int(id)] {
    :leaf(leaf) => leaf.population
    :branch(branch) => branch.population
    :vacant => panic("a block that's in use isn't vacant")
  }
}

pub fn Store.total_population(self, quadrants: Quadrants) -> Count {
  north = @population(quadrants[nw]).plus(@population(quadrants[ne]))
  south = @population(quadrants[sw]).plus(@population(quadrants[se]))
  north.plus(south)
}

// Returns the block that has these cells, adding it if it's new.
pub fn Store.leaf(edit self, tile: Tile) -> Id {
  if tile == empty_tile { return empty }
  hash = hash_of_tile(tile)
  id = @find(hash, block => block is :leaf(leaf) and leaf.tile == tile) else {
    @add(hash, :leaf(Leaf { tile, population: Count.of(tile.sum(row => row.count_ones())) }))
  }

  @hold(id)
}

// Returns the block that has these quadrants, adding it if it's new.
pub fn Store.join(edit self, quadrants: Quadrants) -> Id {
  if quadrants == empty_quadrants { return empty }
  hash = hash_of_quadrants(quadrants)
  id = @find(hash, block => block is :branch(branch) and branch.quadrants == quadrants) else {
    @add(hash, :branch(Branch { quadrants, population: @total_population(quadrants) }))
  }

  @hold(id)
}

// Starts fetching what `join` will read first, which in a large store is seldom in the cache.
pub fn Store.prepare_to_join(self, quadrants: Quadrants) {
  @slots.prefetch(home_of(@slots, hash_of_quadrants(quadrants)))
}

pub fn Store.recall(edit self, id: Id, generations: Int, is_whole_reach: Bool) -> Id? {
  branch = @branch(id)
  if not is_whole_reach and branch.less != generations { return none }
  future = if is_whole_reach { branch.after_whole_reach } else { branch.after_less }
  if future == unknown { return none }
  @last_used[Int(id)] = @now
  @hold(future)
}

pub fn Store.remember(edit self, id: Id, generations: Int, is_whole_reach: Bool, future: Id) {
  @last_used[Int(id)] = @now
  edit branch = @branch(id)
  if is_whole_reach {
    branch.after_whole_reach = future
  } else {
    branch.after_less = future
    branch.less = generations
  }
}

inline fn Store.find(self, hash: u32, matches: fn(Block) -> Bool) -> Id? {
  var at = home_of(@slots, hash)
  while @slots[at].id != empty {
    slot = @slots[at]
    if slot.hash == hash and matches(@blocks[Int(slot.id)]) { return slot.id }
    at = slot_after(@slots, at)
  }

  none
}

// Starts a piece of work, in which these blocks stay in use.
pub fn Store.hold_only(edit self, blocks: [Id]) { @held = blocks }

pub fn Store.held_count(self) -> Size { @held.size }

// Releases all but the first `count` blocks that were held, and holds `survivor` in their place.
pub fn Store.release_after(edit self, count: Size, survivor: Id) -> Id {
  @held.truncate(count)
  @hold(survivor)
}

fn Store.hold(edit self, id: Id) -> Id {
  @held.push(id)
  id
}

fn Store.add(edit self, hash: u32, block: Block) -> Id {
  loop {
    if @next_vacant == @blocks.size { @make_room() }
    if @blocks[@next_vacant] is :vacant { break }
    @next_vacant += 1
  }

  id = Id(@next_vacant)
  @blocks[@next_vacant] = block
  insert(edit @slots, Slot { hash, id })
  @count_addition()
  id
}

fn Store.fill_slots(edit self) {
  for at in 1..@blocks.size {
    hash = match @blocks[at] {
      :leaf(leaf) => hash_of_tile(leaf.tile)
      :branch(branch) => hash_of_quadrants(branch.quadrants)
      :vacant => continue
    }

    insert(edit @slots, Slot { hash, id: Id(at) })
  }
}

fn insert(edit slots: [Slot], slot: Slot) {
  var at = home_of(slots, slot.hash)
  while slots[at].id != empty { at = slot_after(slots, at) }
  slots[at] = slot
}

// Scales a hash to the table, whose size needn't be a power of two.
fn home_of(slots: [Slot], hash: u32) -> Int { Int((u64(hash) << 32).mul_high(u64(slots.size))) }

fn slot_after(slots: [Slot], at: Int) -> Int {
  if at + 1 < slots.size { at + 1 } else { 0 }
}

fn hash_of_quadrants(quadrants: Quadrants) -> u32 {
  north = u64(quadrants[nw]) | (u64(quadrants[ne]) << 32)
  south = u64(quadrants[sw]) | (u64(quadrants[se]) << 32)
  u32(mix(mix(north) ^ south) >> 32)
}

fn hash_of_tile(tile: Tile) -> u32 {
  var hash: u64 = 0
  for y in 0..16 by 4 {
    upper = u64(tile[y]) | (u64(tile[y + 1]) << 16)
    lower = u64(tile[y + 2]) | (u64(tile[y + 3]) << 16)
    hash = mix(hash ^ upper ^ (lower << 32))
  }

  u32(hash >> 32)
}

// Spreads each bit over the whole word. The factor is 2^64 over the golden ratio.
fn mix(word: u64) -> u64 {
  factor = u64(0x9e37_79b9_7f4a_7c15)
  (word *% factor) ^ word.mul_high(factor)
}
