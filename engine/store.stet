// Holds square blocks of cells, and never the same one twice, so equal blocks have equal ids. It
// also remembers the futures that were worked out for them.
//
// Room for new entries has to be reserved first. That may discard blocks and renumber the rest, so
// the only ids that outlast a call of `reserve` are those in `pattern` and `held`.

part leaves, futures, memory, discarding, soundness, proofs/store, proofs/discarding

import ../limits { OutOfMemory }
import ../rule { Rule }
import ./block { Block, joined, tiled }
import ./count { Count }
import ./table { Table, hash_of_word }
import ./thrift { Thrift }
import ./tile { Tile, empty_tile, tile_level, tile_width }

// Branches are numbered upward from 0, and leaves downward from it, wrapping around. So an id only
// ever belongs to one level.
pub type Id = distinct u32

const id_count = 1 << 32

// The block with no live cells, at every level. It's both the first branch and the first leaf.
pub const empty = Id(0)

// The four blocks that make up a block of the next level.
pub type Quadrants = [Id; 4]

pub const nw = 0
pub const ne = 1
pub const sw = 2
pub const se = 3

pub const empty_quadrants: Quadrants = [empty; 4]

// A whole pattern. It's a square that's 2^level cells wide, whose quadrants meet at the origin.
pub data Tree { level: Int, quadrants: Quadrants }

pub const empty_tree = Tree { level: tile_level + 1, quadrants: empty_quadrants }

// A branch's words are its quadrants, and two for its population. It always comes after any branch
// that's a part of it.
const branch_population = 4
const branch_words = 6

// A new store has entry 0 of each table.
const first_words = leaf_words + branch_words + future_words

pub type Store {
  // The rule that its futures follow.
  pub readonly rule: Rule,
  pub pattern: Tree = empty_tree,
  // A stack of the blocks that the call under way is working on.
  pub held: List<Id> = [],
  pub readonly memory_limit: Int,
  // If this is set, nothing is discarded until the store has reached its limit.
  pub keeps_all: Bool = false,
  thrift: Thrift = Thrift.new(),
  // The entries of the three tables, and then their slots.
  words: List<u32> = [],
  leaves: Table<leaf_words> = Table.new(0, first_words),
  branches: Table<branch_words> = Table.new(leaf_words, first_words),
  futures: Table<future_words> = Table.new(leaf_words + branch_words, first_words),
  // The entries of the futures that are being worked out, batch after batch.
  unfinished: List<u32> = [],
  waiters: List<Waiter> = [],
  drafts: List<Draft> = [],
  now: Time = 0,
  // What all of that stands for. `cells` is the pattern, `stack` is what's held, `memos` are the
  // futures, and `goals` are the unfinished ones.
  pub readonly legend: ProofOnly<Legend> =
    proof_only(Legend { leaves: [:blank], branches: [:blank] }),
  pub readonly cells: ProofOnly<Block> = proof_only(:blank),
  pub readonly stack: ProofOnly<List<Block>> = proof_only([]),
  memos: ProofOnly<List<Memo>> = proof_only([first_memo()]),
  pub readonly goals: ProofOnly<List<Goal>> = proof_only([]),
}

pub fn Store.new(rule: Rule, memory_limit: Int) -> Store {
  claim if succeeds {
    result.is_sound() and result.rule == rule and result.cells is :blank
  }

  if memory_limit < min_memory_limit { fail OutOfMemory { memory_limit } }
  var store = Store { rule, memory_limit }
  store.grow_to(first_capacity.bytes())
  proof starts_sound(store)
  store.lay_out(first_capacity)
  store
}

pub inline fn Store.quadrants(self, id: Id) -> Quadrants {
  quadrants_in(@words[@branches.start_of(Int(id))..])
}

// Returns the quadrants of the block in the middle of these four, which are above the lowest level.
pub inline fn Store.middle(self, quadrants: Quadrants) -> Quadrants {
  [
    @quadrants(quadrants[nw])[se],
    @quadrants(quadrants[ne])[sw],
    @quadrants(quadrants[sw])[ne],
    @quadrants(quadrants[se])[nw],
  ]
}

pub inline fn Store.population(self, id: Id, level: Int) -> Count {
  if level == tile_level {
    Count.of(@words[@start_of_leaf(id) + leaf_population])
  } else {
    Count.from_bits(pair_in(@words[@branches.start_of(Int(id)) + branch_population..]))
  }
}

// Returns the population of a block of this level, which needn't be in the store.
pub inline fn Store.total_population(self, quadrants: Quadrants, level: Int) -> Count {
  north = @population(quadrants[nw], level - 1).plus(@population(quadrants[ne], level - 1))
  south = @population(quadrants[sw], level - 1).plus(@population(quadrants[se], level - 1))
  north.plus(south)
}

// Returns the block of this level that has these quadrants, adding it if it's new.
pub fn Store.join(edit self, quadrants: Quadrants, level: Int) -> Id {
  if is_empty(quadrants) { empty } else { @branch_for(quadrants, hash_of(quadrants), level) }
}

inline fn Store.branch_for(edit self, quadrants: Quadrants, hash: u32, level: Int) -> Id {
  fresh = @branches.count
  entry = @branches.find_or_add(edit @words, hash, branch => {
    are_same(quadrants_in(branch), quadrants)
  })

  if entry == fresh {
    population = @total_population(quadrants, level)
    edit branch = @words[@branches.start_of(entry)..][..branch_words]
    put_quadrants(edit branch, quadrants)
    put_pair(edit branch[branch_population..], population.bits())
  }

  Id(entry)
}

// Returns four blocks in a row of the stack.
pub inline fn Store.held_quadrants(self, at: Int) -> Quadrants { nth_quadrants(@held[at..], 0) }

// Replaces each four blocks on the stack, from `start` on, with the block that they make up.
pub fn Store.join_held(edit self, start: Size, level: Int) {
  count = (@held.size - start) / 4
  @reserve(Room { branches: count })
  for done in 0..count by group_size {
    (from, size) = (start + 4 * done, min(count - done, group_size))
    searches = prepare(@branches, @words, @held[from..][..4 * size], 0)
    var joined = [empty; group_size]
    for at in 0..searches.count {
      n = Int(searches.blocks[at])
      joined[n] = @branch_for(@held_quadrants(from + 4 * n), searches.hashes[at], level)
    }

    @held[start + done..][..size].copy_from(joined[..size])
  }

  @held.truncate(start + count)
}

// Blocks are looked up in groups, so that the waits for memory overlap.
const group_size = 72

// The blocks of a group that aren't empty, with their hashes.
type Searches { count: Size, blocks: [u8; group_size], hashes: [u32; group_size] }

// Starts fetching what the searches for a group of blocks will read. `ids` has their quadrants.
inline fn prepare<width>(
  table: Table<width>,
  words: [u32],
  ids: [Id],
  generations: u64,
) -> Searches {
  require ids.size <= 4 * group_size

  var searches = Searches { count: 0, blocks: [0; group_size], hashes: [0; group_size] }
  for n in 0..ids.size / 4 {
    // Empty blocks come at random, so they're left out without a branch.
    searches.blocks[searches.count] = u8(n)
    searches.count += Int(not is_empty(nth_quadrants(ids, n)))
  }

  for at in 0..searches.count {
    searches.hashes[at] = hash_of(nth_quadrants(ids, searches.blocks[at]), generations)
    table.prefetch_slot(words, searches.hashes[at])
  }

  for hash in searches.hashes[..searches.count] { table.prefetch_entry(words, hash) }
  searches
}

inline fn nth_quadrants(ids: [Id], n: Int) -> Quadrants {
  four = ids[4 * n..][..4]
  [four[nw], four[ne], four[sw], four[se]]
}

inline fn quadrants_in(words: [u32]) -> Quadrants {
  four = words[..4]
  [Id(four[nw]), Id(four[ne]), Id(four[sw]), Id(four[se])]
}

inline fn put_quadrants(edit words: [u32], quadrants: Quadrants) {
  edit four = words[..4]
  for which in 0..4 { four[which] = u32(quadrants[which]) }
}

inline fn pair_in(words: [u32]) -> u64 {
  two = words[..2]
  u64(two[0]) | (u64(two[1]) << 32)
}

inline fn put_pair(edit words: [u32], number: u64) {
  edit two = words[..2]
  (two[0], two[1]) = (u32.wrap(number), u32(number >> 32))
}

inline fn north_of(quadrants: Quadrants) -> u64 { u64(quadrants[nw]) | (u64(quadrants[ne]) << 32) }

inline fn south_of(quadrants: Quadrants) -> u64 { u64(quadrants[sw]) | (u64(quadrants[se]) << 32) }

// These two take one branch, where `==` would take four.
inline fn is_empty(quadrants: Quadrants) -> Bool { north_of(quadrants) | south_of(quadrants) == 0 }

inline fn are_same(a: Quadrants, b: Quadrants) -> Bool {
  (north_of(a) ^ north_of(b)) | (south_of(a) ^ south_of(b)) == 0
}

inline fn hash_of(quadrants: Quadrants, generations: u64 = 0) -> u32 {
  north = north_of(quadrants) *% 0xa076_1d64_78bd_642f
  south = (south_of(quadrants) *% 0xe703_7ed1_a0b4_28db).rotate_left(29)
  hash_of_word(north +% south +% generations)
}
